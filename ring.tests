type Tiny = Int where 0 <= it <= 5
type Step = push(i8) | push_three(i8) | clear

test "a ring matches the end of a plain list" (capacity: Tiny, steps: List<Step>) {
  var ring = Ring.new(capacity), model = List<i128>()
  for step in steps {
    match step {
      :push(sum) => {
        ring.push(sum)
        model.push(sum)
      }
      :push_three(first) => for more in 0..3 {
        ring.push(Int(first) + more)
        model.push(Int(first) + more)
      }
      :clear => {
        ring.clear()
        model.clear()
      }
    }

    expect ring.size() == min(model.size, capacity)
    for back in 1..=ring.size() { expect ring.back(back) == model[model.size - back] }
  }
}
