import ./wording { Hourly, Span }

fn lines_saying(saying: Str) -> List<Line> {
  [:hourly(Hourly { from: 7, saying }), :span(Span { from: 1439, until: 0, saying })]
}

test "a line that's saved untouched is unchanged, even if it has spaces to trim" {
  line = each(lines_saying(each("tea", " tea ")))
  expect read_revision(:existing(line), first_draft(:existing(line))) == :unchanged(line)
}

test "a line is changed if it reads another way, or has an apostrophe to mend" {
  (was, typed, now) = each(("tea", "Tea", "Tea"), (" tea ", "tea", "tea"), ("t‘a", "t‘a", "t'a"))
  kind = each(0, 1)
  before = lines_saying(was)[kind]
  draft = Draft { ..first_draft(:existing(before)), saying: typed }
  expect read_revision(:existing(before), draft) == :changed(before, lines_saying(now)[kind])
}

test "a line that's typed another way, but reads the same, is unchanged" {
  line = lines_saying("t'a")[0]
  expect read_revision(:existing(line), Draft { saying: " t‘a", minute: "07" }) == :unchanged(line)
}
