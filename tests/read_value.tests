import intersect { Problem, Refusal, Value, read_value }

fn refusal_of(json: [u8]) -> Refusal {
  _ = read_value(json) catch refusal { return refusal }
  panic("expected a refusal")
}

fn refused_at(json: [u8]) -> List<Text> {
  refusal_of(json).problems.map(problem => problem.pointer)
}

test "every kind of value is read, and fields keep their order" {
  :record(members) = read_value(`{"z": [null, true, -7], "a": {"": "é\n\ud83d\ude00"}}`)
    else panic("expected a record")
  expect members.keys() == ["z", "a"]
  expect members.get("z") == Value.list([:null, :boolean(true), :whole(-7)])
  expect members.get("a") == Value.record(Map.of_pairs([("", :text("é\n😀"))]))
}

test "a whole number is read exactly, however it's spelled" {
  expect read_value("5.0") == :whole(5)
  expect read_value("1.92e3") == :whole(1920)
  expect read_value("1200E-2") == :whole(12)
  expect read_value("-0.0") == :whole(0)
  expect read_value("0e99999999999999999999") == :whole(0)
  expect read_value("9007199254740993") == :whole(9_007_199_254_740_993)
  expect read_value("9.223372036854775807e18") == :whole(Int.max_value())
  expect read_value("-9223372036854775808") == :whole(Int.min_value())
  expect read_value(`"9007199254740993"`) == :text("9007199254740993")
}

test "a fraction or a number beyond 64 bits is refused" {
  number = each(
    "0.5",
    "1.0000000000000000000000001",
    "1e-99999999999999999999",
    "9223372036854775808",
    "-9223372036854775809",
    "1e19",
    "1e99999999999999999999",
  )
  expect refusal_of(`{"memory":` + number + "}").problems
    == [Problem { pointer: "/memory", reason: "must be a whole number that fits in 64 bits" }]
}

test "every problem is given, in the text's order" {
  expect refused_at(`{"z": [0,0,0.5,0,0,0,0,0,0,0,1.5], "a/~b": {"": 1e30}, "b": 0.1}`)
    == ["/z/2", "/z/10", "/a~1~0b/", "/b"]
}

test "text that isn't JSON is refused" {
  expect refused_at(each("", "[1,]", "01", "1 2", "NaN", "\{a:1}", "// note\n1", "\"\n\"")) == [""]
  expect refused_at([0x22, 0xff, 0x22]) == [""]
}

test "a repeated name is refused where it's repeated" {
  expect refused_at(`{"a": 1, "\u0061": 1}`) == ["/a"]
  expect refused_at(`[{"a": 1}, {"a": {"b": 1, "c": 2, "b": 3}}]`) == ["/1/a/b"]
}

test "200 levels are read, and more are refused" {
  (open, close) = each(("[", "]"), (`{"a":`, "}"))
  _ = read_value(open.repeat(200) + "1" + close.repeat(200))
  levels = each(201, 20_000)
  expect refused_at(open.repeat(levels) + "1" + close.repeat(levels)) == [""]
}

test "half of a surrogate pair isn't taken for another character" {
  expect refused_at(`["\ud800", "fine", {"\udc00": 1}]`) == ["/0", "/2/\u{fffd}"]
  expect read_value(`"\ufffd"`) == :text("\u{fffd}")
}

test "a refusal prints one line for each problem, whatever the names are" {
  expect "{refusal_of(`{"a": 0.5, "b\n/c: d\u202e": 0.5}`)}" == """
    /a: must be a whole number that fits in 64 bits
    "/b\\n~1c: d\\u\{202e}": must be a whole number that fits in 64 bits
    """
  expect "{refusal_of("[1,")}" == "the whole text: must be JSON, but ends too soon"
}
