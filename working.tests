import big { Integer }
import ./fraction { Operator }

fn exact(top: Int, bottom: Int) -> Fraction {
  require bottom != 0

  Fraction.of(Integer.from_int(top), Integer.from_int(bottom))
}

fn binary(operator: Operator) -> Formula {
  :arithmetic(:operation(operator, :operand(0), :operand(1)))
}

// Says which of a step's two signs would be equals signs.
fn signs(working: Working?) -> (Bool, Bool)? {
  checked = try working
  (checked.are_operands_exact(), checked.is_answer_exact())
}

test "exact numbers get equals signs" {
  expect signs(Working.check(binary(:times), [exact(1, 4), exact(2, 1)], [2, 0], exact(1, 2), 1))
    == (true, true)
}

test "1 ÷ 3 is only about 0.33" {
  expect signs(
    Working.check(binary(:divided_by), [exact(1, 1), exact(3, 1)], [0, 0], exact(1, 3), 2)
  ) == (true, false)
}

test "0.33 × 3 is only about 1, though a third of 3 is exactly 1" {
  expect signs(Working.check(binary(:times), [exact(1, 3), exact(3, 1)], [2, 0], exact(1, 1), 0))
    == (false, false)
}

test "a third plus 1 is only about 1.33, though 0.33 + 1 is exactly that" {
  expect signs(Working.check(binary(:plus), [exact(1, 3), exact(1, 1)], [2, 0], exact(4, 3), 2))
    == (false, false)
}

test "0.33 × 2 doesn't check as 0.67, but 0.333 × 2 does" {
  operands = [exact(1, 3), exact(2, 1)]
  expect Working.check(binary(:times), operands, [2, 0], exact(2, 3), 2) is none
  expect Working.check(binary(:times), operands, [3, 0], exact(2, 3), 2) is not none
}

test "a divisor can't be displayed as zero" {
  operands = [exact(1, 1), exact(1, 300)]
  expect Working.check(binary(:divided_by), operands, [0, 2], exact(300, 1), 0) is none
}

test "a cap needs enough digits to show that it applies" {
  operands = [exact(1, 3), exact(33, 100)]
  expect Working.check(:limited(:cap), operands, [2, 2], exact(33, 100), 2) is none
  expect signs(Working.check(:limited(:cap), operands, [3, 2], exact(33, 100), 2)) == (false, true)
}
