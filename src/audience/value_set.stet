// Looks a value up in a `one_of` or a `none_of`, which can be as long as the mailing list.
part of audience

// A list's values, which take one lookup to search however many of them round alike.
type ValueSet {
  texts: Set<Text> = Set(),
  flags: Set<Bool> = Set(),
  floats: Set<u64> = Set(),             // each number, rounded
  numbers: Set<(u64, Exact?)> = Set(),  // each number, rounded and exact
}

spec fn ValueSet.has_just(self, values: [Value]) -> Bool {
  (every text: Text {
    @texts.has(text) == any value in values { value is :text(t) and t == text }
  })
    and (every flag: Bool {
      @flags.has(flag) == any value in values { value is :flag(f) and f == flag }
    })
    and (every float: u64 {
      @floats.has(float) == any value in values { value is :number(n) and rounded(n) == float }
    })
    and every key: (u64, Exact?) {
      @numbers.has(key)
        == any value in values { value is :number(n) and (rounded(n), exact(n)) == key }
    }
}

fn ValueSet.new(values: [Value]) -> ValueSet {
  claim result.has_just(values)

  var set = ValueSet {}
  for at, value in values {
    invariant set.has_just(values[..at])

    match value {
      :text(text) => set.texts.add(text)
      :flag(flag) => set.flags.add(flag)
      :number(number) => {
        set.floats.add(rounded(number))
        set.numbers.add((rounded(number), exact(number)))
      }
    }
  }

  set
}

// Returns none if that depends on a number that can't be compared.
fn ValueSet.has(self, value: Value) -> Bool? {
  match value {
    :text(text) => @texts.has(text)
    :flag(flag) => @flags.has(flag)
    :number(number) => {
      float = rounded(number)
      if not @floats.has(float) { return false }
      if @numbers.has((float, some(try exact(number)))) { return true }
      if @numbers.has((float, none)) { none } else { false }
    }
  }
}
