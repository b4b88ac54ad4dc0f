import chains { Chain, Demands, Sampler, Settings }
import ./reference { chain_of }

// After each "a" comes another or a "b", so this has one sequence of every length from 2 up.
fn aab() -> Chain<Char> { chain_of(["aab"], Settings { max_context: 1 }) }

test "a huge length is refused, whether or not it's possible" {
  var demands = Demands<Char>.new(1 << 40, 1 << 40)
  demands.start_with(['b'])
  expect Sampler.new(aab(), demands) fails _
  expect Sampler.new(aab(), Demands<Char>.new(1 << 40, 1 << 40)) fails _
}
