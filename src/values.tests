test "a list gives its objects back in order, whether or not they repeat" (numbers: List<u8>) {
  objects = numbers.map(number => Object { id: ObjectId(number % 16), kind: :card })
  list = ObjectList(CallId(1), objects)
  expect list.objects.value == objects
  for number in 0..20 {
    for kind in [Kind.card, :column] {
      object = Object { id: ObjectId(number), kind }
      expect list.has(object) == objects.has(object)
    }
  }
}
