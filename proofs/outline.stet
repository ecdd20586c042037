part of outline

// If each side gives its operand's unit, the operation gives the node's.
proof fn unit_from_sides(
  node: Node,
  operator: Operator,
  left: Expression,
  right: Expression,
  fewer: [Unit],
  units: [Unit],
) {
  require node.kind == :arithmetic(operator), fewer.is_prefix_of(units)
  require left.has_unit(fewer, node.operands[0].measure.unit)
  require right.has_unit(units, node.operands[1].measure.unit)
  claim Expression.operation(operator, left, right).has_unit(units, node.measure.unit)

  formula.later_units_are_unused(left, fewer, units)
}
