pub fn texts_in(file: [u8]) -> Texts { Texts.of(lines_in(file)) }

fn ignoring_case(file: [u8]) -> Texts { Texts.of(lines_in(file), ignore_case: true) }

fn joined(texts: [List<u8>]) -> Text { texts.map(text => text.utf8_lossy()).join("|") }

test "a key is all of a line but its LF or CR LF" {
  found = texts_in("\u{feff}a\na\r\na\nA\n\n\r\n a\n \n# b\nc\rd\ne\r\r\n\0\na\r")
  expect joined(found.distinct.keys()) == "\u{feff}a|a|A| a| |# b|c\rd|e\r|\0|a\r"
  expect found.repeats == 1
}

test "bytes that aren't UTF-8 are told apart" {
  expect texts_in([0xff, '\n', 0xfe, '\n', 0xff]).distinct.keys() == [[0xff], [0xfe]]
}

test "the mean length counts each key once, and is rounded up" {
  expect texts_in("a\na\na\na\nbbbbbb").lengths() == Lengths { shortest: 1, longest: 6, mean: 4 }
}

test "given misses leave out repeats and stored keys" {
  absent = given_misses(texts_in("a\nb"), texts_in("d\nb\nc\nd\nd"))
  expect joined(absent.list) == "d|c" and absent.source == :given(2, 1)
}

test "a made-up miss has as many x's as make it absent" {
  expect joined(made_up_misses(texts_in("x\nxx\na\nax\nxa\naxx")).list)
    == "xxx|xxx|xxx|xxx|axxx|xxa|axxx|xax|xax|xxa|axxx|xaxx"
}

test "made-up misses are those that adding one x at a time gives" (shapes: [(u8, u8, u8); 30]) {
  lines = shapes.map(((before, middle, after)) => {
    "x".repeat(before % 6) + (if middle % 3 == 0 { "x" } else { "a" }) + "x".repeat(after % 6)
  })

  var expected = List<Text>()
  for key in Set.of(lines) {
    var at_end = copy key, at_start = copy key
    while lines.has(at_end) { at_end = "{at_end}x" }
    while lines.has(at_start) { at_start = "x{at_start}" }
    expected.append([at_end, at_start])
  }

  expect joined(made_up_misses(texts_in(lines.join("\n"))).list) == expected.join("|")
}

test "misses are made from the first key and every k-th after it" {
  (count, stride, taken) = each((10_000, 1, 10_000), (10_001, 2, 5001), (20_001, 3, 6667))
  absent = made_up_misses(texts_in(List.filled_by(count, at => "{at}\n{at}\n").join("")))
  expect joined(absent.list)
    == List.filled_by(taken, at => "{at * stride}x|x{at * stride}").join("|")
}

test "with case ignored, a key keeps the place and the spelling of its first line" {
  found = ignoring_case("Host\netag\nhost\nÉ\nETag\né\nHOST\nAccept")
  expect joined(found.distinct.keys()) == "host|etag|É|é|accept" and found.repeats == 3
  expect joined(List.filled_by(5, at => copy found.spelling(at))) == "Host|etag|É|é|Accept"
}

test "of all the bytes, only A to Z are taken for others" {
  length = each(1, 8, 70)
  lines = List.filled_by(256, byte => List.filled(length, u8(byte)))
  found = Texts.of(lines.map(line => line[..]), ignore_case: true)
  expect found.repeats == 26
  expect List.filled_by(230, at => copy found.spelling(at)) == lines[..97] + lines[123..]
}

test "with case ignored, no miss is another spelling of a key" {
  absent = given_misses(ignoring_case("a\nB"), ignoring_case("D\nA\nb\nc\nd"))
  expect joined(absent.list) == "d|c" and absent.source == :given(1, 2)
  expect joined(made_up_misses(ignoring_case("a\nAX\nXa")).list) == "axx|xxa|axx|xax|xax|xxa"
}
