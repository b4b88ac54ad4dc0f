type Step = add | remove(u8)

test "a line has the order of a plain list from either end, and reuses its slots" (
  steps: List<Step>,
) {
  var line = Line.new(), plain = List<Size>(), most = 0
  for step in steps {
    match step {
      :add => plain.push(line.add())
      :remove(pick) => if not plain.is_empty() {
        at = Int(pick) % plain.size
        line.remove(plain.remove(at), proof_only(at))
      }
    }

    most = max(most, plain.size)
    expect line.size == plain.size and plain.all(slot => outside < slot <= most)

    ring: List<Size> = [outside] + plain + [outside]
    for at in 1..ring.size {
      expect line.newer(ring[at - 1]) == ring[at] and line.older(ring[at]) == ring[at - 1]
    }
  }
}
