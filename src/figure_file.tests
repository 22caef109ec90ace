import codec
import ./builders { Recipe, arm, joint, point, pose }

fn refusal(file: [u8]) -> Text {
  _ = decode(file) catch e { return e.message }
  "accepted"
}

fn with_checksum(body: [u8]) -> List<u8> { concat([body, crc.crc32(0, body).le_bytes()]) }

fn body_of(figure: Figure) -> List<u8> {
  file = encode(figure)
  copy file[..file.size - 4]
}

fn smallest() -> Figure {
  Figure.new(
    [joint("č", none, 1.0, true)],
    [pose("p", [motion.shifted(0.0, 2.0, 0.0)])],
    [point(-2.0, [(0, 10_000)])],
  )
}

test "the bytes are laid out as FORMAT.md says" {
  (zero, one) = ("0000000000000000", "000000000000f03f")
  (two, minus_two) = ("0000000000000040", "00000000000000c0")
  expect codec.hex(body_of(smallest()))
    == "4d524e54"
      + "0100"
      + "0100"
      + "01000000"
      + "01000000"
      + "02c48d"
      + "ffff"
      + "01"
      + "{one}{zero}{zero}"
      + "0170"
      + "{zero}{zero}{zero}{one}"
      + "{zero}{two}{zero}"
      + "{minus_two}{zero}{zero}"
      + "0100"
      + "0000"
      + "1027"
}

test "a figure reads back as it was written" (recipe: Recipe) {
  expect decode(encode(recipe.figure())) == recipe.figure()
}

test "a file that's cut short or has a changed bit is refused" {
  file = encode(arm())
  for at in 0..file.size {
    expect refusal(file[..at]) != "accepted"
    var changed = copy file
    changed[at] ^= 0x10
    expect refusal(changed) != "accepted"
  }
}

// Overwrites part of the smallest figure, as a faulty exporter would, with a good checksum.
fn refusal_with(at: Int, bytes: [u8]) -> Text {
  var body = body_of(smallest())
  body[at..at + bytes.size].copy_from(bytes)
  refusal(with_checksum(body))
}

test "each fault is named, with its place" {
  expect refusal("") == "it isn't a figure file"
  expect refusal("MRNT") == "it's damaged or cut short: its checksum is wrong"
  expect refusal(with_checksum(body_of(smallest())[..9])) == "it ends in its header"
  expect refusal(with_checksum(body_of(smallest()) + [0]))
    == "there are extra bytes after its last point"
  expect refusal_with(4, [2]) == "it's in version 2 of the format, and only version 1 can be read"
  expect refusal_with(12, [255, 255, 255, 255]) == "point 1: the file ends too soon"
  expect refusal_with(17, [255]) == "joint 0: its name isn't UTF-8"
  expect refusal_with(19, [0, 0]) == "joint 0: its parent doesn't precede it"
  expect refusal_with(21, [2]) == "joint 0: its string flag isn't 0 or 1"
  expect refusal_with(22, F64.infinity().bits().le_bytes()) == "joint 0: its pivot is out of range"
  expect refusal_with(72, [0; 8]) == "pose 0: joint 0: its turn isn't a unit quaternion"
  expect refusal_with(80, [255; 8]) == "pose 0: joint 0: its shift is out of range"
  expect refusal_with(104, [255; 8]) == "point 0: its position is out of range"
  expect refusal_with(130, [1]) == "point 0: it follows a joint that doesn't exist"
  expect refusal_with(132, [0, 0]) == "point 0: a weight isn't from 1 to 10000"
  expect refusal_with(132, [9, 0]) == "point 0: its weights add up to 9, and not 10000"
}

test "each part of a vector may reach 1e9 either way, but not pass it" {
  (start, place) = each(
    (22, "joint 0: its pivot"),
    (80, "pose 0: joint 0: its shift"),
    (104, "point 0: its position"),
  )
  at = start + 8 * each(0..3)
  limit = each(1e9, -1e9)
  expect refusal_with(at, limit.bits().le_bytes()) == "accepted"
  expect refusal_with(at, (limit.bits() + 1).le_bytes()) == "{place} is out of range"
}

test "a turn's squared length has to be from 0.99 to 1.01" {
  // This sets w, and the turn's other parts are 0.
  expect refusal_with(72, each(0.990001, 1.009999).sqrt().bits().le_bytes()) == "accepted"
  expect refusal_with(72, each(0.989999, 1.010001).sqrt().bits().le_bytes())
    == "pose 0: joint 0: its turn isn't a unit quaternion"
}

test "the longest names, and a point that follows as many joints as it can, read back" {
  name = "ř".repeat(127) + "!"
  wide = Figure.new(
    List.filled_by(
      10_000,
      at => joint(if at == 0 { name } else { "" }, if at == 0 { none } else { at - 1 }),
    ),
    [pose(name, List.filled(10_000, motion.still))],
    [point(0.0, List.filled_by(10_000, at => (at, 1)))],
  )
  expect name.size == 255 and decode(encode(wide)) == wide
}

test "whatever is accepted is written back the same" (changes: List<(u16, u8)>) {
  var body = body_of(arm())
  for (at, byte) in changes { body[Int(at) % body.size] = byte }
  file = with_checksum(body)
  figure = decode(file) catch Invalid(_) { return }
  expect encode(figure) == file
}
