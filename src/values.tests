test "a list gives its objects back in order, whether or not they repeat" (numbers: List<u8>) {
  objects = numbers.map(number => Object { id: ObjectId(number % 16), kind: :card })
  list = ObjectList(CallId(1), objects)
  expect list.in_order() == objects and list.objects.value == Set.of(objects)
}
