// A list of names in one block of text, which takes a third of the memory of a List<Text>.

pub type Names { text: Text = "", ends: List<Size> = [] }

pub fn Names.new() -> Names { Names {} }

pub fn Names.size(self) -> Size { @ends.size }

pub fn Names.get(self, i: Size) -> Str {
  @text[if i == 0 { 0 } else { @ends[i - 1] }..@ends[i]]
}

pub fn Names.push(edit self, name: Str) {
  @text.add(name)
  @ends.push(@text.size)
}

pub fn Names.reserve(edit self, count: Size, bytes: Size) {
  @text.reserve(bytes)
  @ends.reserve(count)
}

// Returns the names at the positions in `order`.
pub fn Names.select(self, order: [Size]) -> Names {
  var selected = Names()
  selected.text.reserve(@text.size)
  selected.ends.reserve(order.size)
  for i in order { selected.push(@get(i)) }
  selected
}

test "each name comes back as it went in" (list: List<Text>) {
  var names = Names()
  for name in list { names.push(name) }
  expect List.filled_by(names.size(), i => Text(names.get(i))) == list

  backward = names.select(List.filled_by(list.size, i => Size(list.size - 1 - i)))
  expect List.filled_by(backward.size(), i => Text(backward.get(i))) == list.reversed()
}
