# The figure file
Numbers are little-endian, and there's no padding. Lengths are in millimeters. Joints, poses and
points are numbered from 0, in the file's order.

| Part | Fields |
|-|-|
| Header | the 4 bytes `MRNT`, u16 version (1), u16 joints, u32 poses, u32 points |
| Each joint | name, u16 parent (65535 for none), u8 has a string (0 or 1), vector pivot |
| Each pose | name, and then for each joint: 4 × f64 turn (a quaternion: x, y, z, w), vector shift |
| Each point | vector position, u16 count, and then that many of: u16 joint, u16 weight |
| End | u32 CRC-32, as in zip, of all the bytes before it |

A name is a u8 size and that many bytes of UTF-8. A vector is 3 × f64: x, y and z.

## What a reader checks
- There's at least one joint, one pose and one point.
- Joint 0 has no parent. Every other joint has a parent with a lower number.
- A point lists its joints in ascending order, each once. Its weights are at least 1, and add up to
  10,000.
- Each part of a vector is from -1e9 to 1e9.
- A turn's squared length is from 0.99 to 1.01. It's scaled to a length of 1 before it's used.

## How a pose is played
Pivots and positions are those of the figure at rest, all in the same space. A joint turns about its
pivot and shifts, and then its parent carries it along. A point goes to the weighted average of the
places where its joints would put it.

    move(joint, p)  = pivot + shift + turn · (p − pivot)
    place(joint, p) = place(parent, move(joint, p)), or move(joint, p) for the root
    point           = Σ weight × place(joint, position) / 10,000
