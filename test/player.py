"""A second reader, writer and player of figures, from FORMAT.md alone, for the scripts here.

It also models which tolerance a point has, and how a point is trimmed."""
import math
import struct
import zlib

NO_PARENT = 65535

# The program rounds a distance to the nearest 0.001 mm, and this player doesn't. So the two may be
# half of that apart, and a little more, since their arithmetic differs.
ROUNDING_ERROR = 0.0005 + 1e-6


def write(path, joints, poses, points):
    """Joints are (name, parent, has_string, pivot), poses are (name, motions) with 7 numbers in
    each motion, and points are (position, [(joint, weight)])."""
    def name(text):
        return bytes([len(text.encode())]) + text.encode()

    out = bytearray(b"MRNT" + struct.pack("<HHII", 1, len(joints), len(poses), len(points)))
    for title, parent, has_string, pivot in joints:
        out += name(title) + struct.pack("<HB3d", parent, has_string, *pivot)
    for title, motions in poses:
        out += name(title) + b"".join(struct.pack("<7d", *motion) for motion in motions)
    for position, weights in points:
        out += struct.pack("<3dH", *position, len(weights))
        out += b"".join(struct.pack("<HH", *pair) for pair in weights)
    with open(path, "wb") as file:
        file.write(out + struct.pack("<I", zlib.crc32(out)))


def read(path):
    with open(path, "rb") as file:
        data = file.read()
    at = 0

    def take(layout):
        nonlocal at
        values = struct.unpack_from("<" + layout, data, at)
        at += struct.calcsize("<" + layout)
        return values

    def name():
        return take(f"{take('B')[0]}s")[0].decode()

    magic, version, joint_count, pose_count, point_count = take("4sHHII")
    joints = [(name(), *take("HB"), take("3d")) for _ in range(joint_count)]
    poses = [(name(), [take("7d") for _ in joints]) for _ in range(pose_count)]
    points = [(take("3d"), [take("HH") for _ in range(take("H")[0])]) for _ in range(point_count)]
    assert (magic, version) == (b"MRNT", 1)
    assert take("I") == (zlib.crc32(data[:-4]),) and at == len(data)
    assert joints[0][1] == NO_PARENT and all(joints[i][1] < i for i in range(1, joint_count))
    assert all(sum(weight for _, weight in weights) == 10000 for _, weights in points)
    return joints, poses, points


def cross(a, b):
    return [a[1] * b[2] - a[2] * b[1], a[2] * b[0] - a[0] * b[2], a[0] * b[1] - a[1] * b[0]]


def locate(figure, pose, point):
    joints, poses, points = figure
    position, weights = points[point]
    total = [0, 0, 0]
    for joint, weight in weights:
        p = position
        while joint != NO_PARENT:
            motion, pivot = poses[pose][1][joint], joints[joint][3]
            *axis, w = [part / math.hypot(*motion[:4]) for part in motion[:4]]
            arm = [p[i] - pivot[i] for i in range(3)]
            once = cross(axis, arm)
            twice = cross(axis, once)
            p = [p[i] + motion[4 + i] + 2 * (w * once[i] + twice[i]) for i in range(3)]
            joint = joints[joint][1]
        total = [total[i] + p[i] * weight / 10000 for i in range(3)]
    return total


def gap(original, smaller, pose, point):
    return math.dist(locate(original, pose, point), locate(smaller, pose, point))


def source(original, tolerances, point):
    """Returns the name in `tolerances` that a point takes its tolerance from, or "(the rest)"."""
    joints = original[0]
    joint, _ = min(original[2][point][1], key=lambda pair: (-pair[1], pair[0]))
    while joint != NO_PARENT and joints[joint][0] not in tolerances:
        joint = joints[joint][1]
    return "(the rest)" if joint == NO_PARENT else joints[joint][0]


def trimmed(weights, limit):
    """Returns a point's [(joint, weight)] once it's trimmed."""
    kept = dict(sorted(weights, key=lambda pair: (-pair[1], pair[0]))[:limit])
    whole = sum(kept.values())
    scaled = {joint: weight * 10000 // whole for joint, weight in kept.items()}
    by_loss = sorted(kept, key=lambda joint: (-(kept[joint] * 10000 % whole), joint))
    for joint in by_loss[:10000 - sum(scaled.values())]:
        scaled[joint] += 1
    return sorted(scaled.items())


def strings(figure):
    return [name for name, _, has_string, _ in figure[0] if has_string]


def reported_worst(report):
    """Returns the distance in the first row of a report's table of differences."""
    return float(report.split("differs most at")[1].splitlines()[1].split()[-1])
