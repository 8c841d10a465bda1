test "children follow their parent, in the order of their names" {
  fare: Type = :record([("rules", :list(:named("Rule"))), ("amount", :unsigned(32))])
  Flattened { body, mentions } = flatten(fare)
  expect mentions == ["Rule"]
  expect List.filled_by(4, part => "{body.name(part)}") == ["", "amount", "rules", ""]
  expect body.parts.map(part => part.form) == [
    :compound(Shape { kind: :record }, Span { start: 1, end: 3 }),
    :scalar(Shape { kind: :unsigned, width: 32 }),
    :compound(Shape { kind: :list }, Span { start: 3, end: 4 }),
    :reference(0),
  ]
}

test "the order of fields is forgotten" {
  first: Type = :choice([("é", :text), ("", :boolean), ("z", :chars(3))])
  second: Type = :choice([("z", :chars(3)), ("é", :text), ("", :boolean)])
  expect flatten(first).body == flatten(second).body
}

test "a name can be used once in each record" {
  nested: Type = :record([("a", :record([("a", :text)]))])
  expect flatten(nested).body.parts.size == 3

  repeated: Type = :list(:record([("a", :text), ("b", :text), ("a", :text)]))
  expect flatten(repeated) fails DuplicateField { name: "a" }
}

test "a refusal names a field that's really repeated" {
  names = List.filled_by(4, _ => "{each("a", "b", "c", "d")}")
  fields = names.map(name => (name, Type.text))
  whole: Type = if each(true, false) { :record(fields) } else { :choice(fields) }
  _ = flatten(:record([("inner", whole)])) catch DuplicateField { name } {
    expect names.count(other => other == name) > 1
    return
  }

  expect Set.of(names).size == names.size
}
