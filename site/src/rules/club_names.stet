// When a name is blank, and when two are the same. Each question has two answers.
//
// Typed text is judged by how it looks, so extra spaces and invisible characters count for nothing.
// A saved club or a backup is judged less strictly, so that one with lookalikes still opens. Each
// test for typed text includes the one for a saved club, so whatever is accepted can be read back.
part of club

// These are for typed text.

pub fn is_blank_when_typed(text: Str) -> Bool {
  is_blank_when_saved(text) or as_seen(text).is_empty()
}

fn are_same_when_typed(a: Str, b: Str) -> Bool {
  are_same_when_saved(a, b) or key_when_typed(a) == key_when_typed(b)
}

pub fn key_when_typed(name: Str) -> Text { unicode.name_key(as_seen(name)) }

// A page shows a run of spaces as one, and some characters not at all.
fn as_seen(text: Str) -> Text {
  visible = unicode.split_where(text, unicode.is_default_ignorable).join("")
  unicode.words(visible).join(" ")
}

fn tidy_typed_name(typed: Str) -> Text {
  if is_blank_when_typed(typed) { fail Refusal.blank_name }
  unicode.trim(typed)
}

// The rest are for a saved club, which the claims on Club check as it's read. They only overlook
// capitals and the spaces at either end.

fn is_blank_when_saved(name: Str) -> Bool { unicode.trim(name).is_empty() }

fn are_same_when_saved(a: Str, b: Str) -> Bool { unicode.name_key(a) == unicode.name_key(b) }

spec fn are_namesakes(a: MemberId, b: MemberId, members: Map<MemberId, Member>) -> Bool {
  (some(one), some(other)) = (members.get(a), members.get(b)) else return false
  a != b and unicode.name_key(one.name) == unicode.name_key(other.name)
}

fn find_namesakes(members: Map<MemberId, Member>) -> (MemberId, MemberId)? {
  claim if result is some((a, b)) { are_namesakes(a, b, members) }
  claim if result is none {
    every a: MemberId {
      every b: MemberId { not are_namesakes(a, b, members) }
    }
  }

  var seen = Map<Text, MemberId>()
  for id, member in members {
    invariant every other_id, other in members {
      _rest.has(other_id) or seen.get(unicode.name_key(other.name)) == other_id
    }

    invariant every name, other_id in seen {
      not _rest.has(other_id)
        and members.get(other_id) is some(other)
        and unicode.name_key(other.name) == name
    }

    name_key = unicode.name_key(member.name)
    if seen.get(name_key) is some(earlier) { return (earlier, id) }
    seen[name_key] = id
  }

  none
}
