// Looks a value up in a `one_of` or a `none_of`, which can be as long as the mailing list.
part of audience

// A list's values, which take one lookup to search however many of them round alike.
type ValueSet {
  texts: Set<Text> = Set(),
  flags: Set<Bool> = Set(),
  floats: Set<u64> = Set(),            // each number, rounded
  numbers: Set<(u64, Exact)> = Set(),  // each that can be compared, rounded and exact
  incomparable: Set<u64> = Set(),      // each that can't be, rounded
}

// It's `undecided` if the answer depends on a number that can't be compared.
type Presence = listed | unlisted | undecided

spec fn ValueSet.has_just(self, values: [Value]) -> Bool {
  (every text: Text {
    @texts.has(text) == any value in values { value is :text(t) and t == text }
  })
    and (every flag: Bool {
      @flags.has(flag) == any value in values { value is :flag(f) and f == flag }
    })
    and (every float: u64 {
      @floats.has(float) == any value in values { value is :number(n) and rounded(n) == float }
    })
    and (every key: (u64, Exact) {
      @numbers.has(key) == any value in values {
        value is :number(n) and rounded(n) == key.0 and exact(n) == key.1
      }
    })
    and every float: u64 {
      @incomparable.has(float) == any value in values {
        value is :number(n) and rounded(n) == float and exact(n) is none
      }
    }
}

fn ValueSet.new(values: [Value]) -> ValueSet {
  claim result.has_just(values)

  var set = ValueSet {}
  for at, value in values {
    invariant set.has_just(values[..at])

    match value {
      :text(text) => set.texts.add(text)
      :flag(flag) => set.flags.add(flag)
      :number(number) => {
        float = rounded(number)
        set.floats.add(float)
        match exact(number) {
          some(form) => set.numbers.add((float, form))
          none => set.incomparable.add(float)
        }
      }
    }
  }

  set
}

fn ValueSet.look_up(self, value: Value) -> Presence {
  match value {
    :text(text) => if @texts.has(text) { :listed } else { :unlisted }
    :flag(flag) => if @flags.has(flag) { :listed } else { :unlisted }
    :number(number) => @look_up_number(number)
  }
}

// Most numbers that aren't listed are turned away before the slower work of taking them apart.
fn ValueSet.look_up_number(self, number: json.Number) -> Presence {
  if @floats.is_empty() { return :unlisted }
  float = rounded(number)
  if not @floats.has(float) { return :unlisted }
  form = exact(number) else return :undecided
  if @numbers.has((float, form)) { return :listed }
  if @incomparable.has(float) { :undecided } else { :unlisted }
}

// One lookup gives the same answer as comparing the value with each that's listed.
proof fn look_up_agrees(set: ValueSet, values: [Value], value: Value) {
  require set.has_just(values)
  claim (set.look_up(value) == :listed) == any other in values { is_same(value, other) }
  claim (set.look_up(value) == :unlisted) == every other in values { is_different(value, other) }

  if value is :number(number) {
    prove every other in values {
      if other is :number(listed) {
        (number.compare(listed) is none) == (exact(number) is none or exact(listed) is none)
          and (number.compare(listed) == 0)
            == (exact(number) is not none and exact(number) == exact(listed))
      }
    } by {
      if other is :number(listed) { exact_agrees(number, listed) }
    }

    prove every other in values {
      if other is :number(listed) {
        set.floats.has(rounded(listed))
          and if exact(listed) is some(form) {
            set.numbers.has((rounded(listed), form))
          } else {
            set.incomparable.has(rounded(listed))
          }
      }
    }
  }
}
