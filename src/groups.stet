// Splits a test's readers into its groups.
import json { Json }
import random

pub data Group { name: Text, readers: List<Text> }

pub Group is Json

pub spec fn is_balanced(groups: [Group]) -> Bool {
  every a in groups {
    every b in groups { a.readers.size <= b.readers.size + 1 }
  }
}

pub spec fn readers_of(groups: [Group]) -> [Text] { groups.flat_map(group => group.readers) }

// Shuffles the readers and cuts them into groups. The first groups get those who are left over.
pub fn deal(take readers: List<Text>, names: [Text], edit rng: random.Rng) -> List<Group> {
  require names.size >= 1
  claim result.size == names.size, every i, group in result { group.name == names[i] }
  claim is_balanced(result)
  claim is_permutation(readers_of(result), old readers)

  rng.shuffle(edit readers)
  share = readers.size / names.size
  left_over = readers.size % names.size
  var groups = List<Group>(), start = 0
  for i, name in names {
    invariant start == i * share + min(i, left_over)
    invariant readers_of(groups) == readers[..start]
    invariant every group in groups { share <= group.readers.size <= share + 1 }

    end = start + share + Int(i < left_over)
    groups.push(Group { name, readers: copy readers[start..end] })
    start = end
  }

  groups
}
