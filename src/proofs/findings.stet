// How the index of names relates to the findings about people.
part of findings

spec fn is_index(person_named: Map<Text, Size>, people: [Person]) -> Bool {
  (every key, at in person_named { at < people.size and answers_to(people[at], key) })
    and every at, person in people { is_indexed(person, at, person_named) }
}

spec fn is_indexed(person: Person, at: Int, person_named: Map<Text, Size>) -> Bool {
  opaque

  has_name(person.source, at, person_named)
    and every name in person.also { has_name(name, at, person_named) }
}

spec fn has_name(name: Text, at: Int, person_named: Map<Text, Size>) -> Bool {
  key_of(name) is some(key) and person_named.get(key) is some(found) and found == at
}

spec fn only_adds(
  person: Person,
  at: Int,
  before: Map<Text, Size>,
  after: Map<Text, Size>,
) -> Bool {
  (every key, found in before { after.get(key) == found }) and every key, found in after {
    before.get(key) == found or (found == at and answers_to(person, key))
  }
}

proof fn index_is_exact(key: Text?, person_named: Map<Text, Size>, people: [Person]) {
  require is_index(person_named, people)

  claim every at, person in people {
    answers_to(person, key)
      == (key is some(known) and person_named.get(known) is some(found) and found == at)
  }
}
