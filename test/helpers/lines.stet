// Lines of Ints in a numbered space, which may lack a quote or be narrowed.

import varying { Space, Varying }

import ./numbered { line_on, named }

pub data NoQuote { line: Int }

pub type Line = Varying<Int, NoQuote>

// Under an option where the cost is none, the line has no quote.
pub fn quote_on(
  space: Space<NoQuote>,
  choice: Int,
  option_count: Size,
  line: Int,
  cost: fn(Int) -> Int?,
) -> Line {
  line_on(space, choice, option_count, at => at).map(at => cost(at) else fail NoQuote { line })
}

pub fn settled(line: Line, options: [(Int, Int)]) -> Line {
  line.settle(named(options)) catch bad { panic("{bad}") }
}

// The rule that two choices of three options take different ones.
pub fn differ(space: Space<NoQuote>, first: Int, second: Int) -> Varying<Bool, NoQuote> {
  line_on(space, first, 3, at => at).combine(line_on(space, second, 3, at => at), (a, b) => a != b)
}

pub fn summary(total: Line) -> List<Text> {
  total.groups().map(group => match group.outcome {
    :ok(amount) => "{amount} in {group.count}"
    :failed(failure) => "no quote for {failure.line} in {group.count}"
  })
}

pub fn amounts(total: Line) -> List<Int> {
  total.groups().filter_map(group => if group.outcome is :ok(amount) { amount } else { none })
}
