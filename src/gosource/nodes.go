// Basic ways to walk code, and to take it apart.

package gosource

import (
	"go/ast"
	"go/constant"
	"go/token"
	"go/types"
	"iter"
	"slices"
)

// nodesIn leaves out the code of function literals.
func nodesIn(routine *Routine) iter.Seq[ast.Node] {
	var nodes []ast.Node
	ast.Inspect(routine.Body, func(node ast.Node) bool {
		_, isLiteral := node.(*ast.FuncLit)
		nodes = append(nodes, node)
		return !isLiteral
	})
	return slices.Values(nodes)
}

func callsIn(routine *Routine) []*ast.CallExpr {
	var calls []*ast.CallExpr
	for node := range nodesIn(routine) {
		if call, ok := node.(*ast.CallExpr); ok {
			calls = append(calls, call)
		}
	}
	return calls
}

type assignment struct {
	target   ast.Expr
	source   ast.Expr // What its value comes from, or nil.
	isUpdate bool     // It's like `+=`.
}

// ownAssignments has each name of a `var` too, even if it's given no value. It leaves out the code of
// function literals, which are routines of their own. Compare targetsWithClosures.
func ownAssignments(routine *Routine) iter.Seq[assignment] {
	return func(yield func(assignment) bool) {
		for node := range nodesIn(routine) {
			targets, sources := sidesOf(node)
			s, ok := node.(*ast.AssignStmt)
			isUpdate := ok && s.Tok != token.ASSIGN && s.Tok != token.DEFINE
			for i, target := range targets {
				var source ast.Expr
				if len(sources) > 0 {
					source = sources[min(i, len(sources)-1)]
				}
				if target != nil && !yield(assignment{target, source, isUpdate}) {
					return
				}
			}
		}
	}
}

// targetsWithClosures returns the left side of every assignment, also in function literals. It has
// those of `:=`, but not the names of a `var`. Compare ownAssignments.
func targetsWithClosures(body *ast.BlockStmt) []ast.Expr {
	var targets []ast.Expr
	for node := range ast.Preorder(body) {
		switch node := node.(type) {
		case *ast.AssignStmt:
			targets = append(targets, node.Lhs...)
		case *ast.IncDecStmt:
			targets = append(targets, node.X)
		case *ast.RangeStmt:
			for _, e := range []ast.Expr{node.Key, node.Value} {
				if e != nil {
					targets = append(targets, e)
				}
			}
		}
	}
	return targets
}

func sidesOf(node ast.Node) (targets, sources []ast.Expr) {
	switch node := node.(type) {
	case *ast.AssignStmt:
		return node.Lhs, node.Rhs
	case *ast.IncDecStmt:
		return []ast.Expr{node.X}, nil
	case *ast.RangeStmt:
		return []ast.Expr{node.Key, node.Value}, []ast.Expr{node.X}
	case *ast.ValueSpec:
		for _, name := range node.Names {
			targets = append(targets, name)
		}
		return targets, node.Values
	}
	return nil, nil
}

// loneValue returns the only expression that a statement evaluates, or nil.
func loneValue(node ast.Node) ast.Expr {
	switch s := node.(type) {
	case *ast.ExprStmt:
		return s.X
	case *ast.ReturnStmt:
		if len(s.Results) == 1 {
			return s.Results[0]
		}
	case *ast.AssignStmt:
		for _, target := range s.Lhs {
			if _, isName := target.(*ast.Ident); !isName {
				return nil
			}
		}
		if len(s.Rhs) == 1 && (s.Tok == token.ASSIGN || s.Tok == token.DEFINE) {
			return s.Rhs[0]
		}
	}
	return nil
}

func declares(node ast.Node, variable *types.Var) bool {
	return variable != nil && node.Pos() <= variable.Pos() && variable.Pos() < node.End()
}

// IsLogical reports whether e is made by &&, || or !, and so is a bool whatever its operands are.
func IsLogical(e ast.Expr) bool {
	switch e := ast.Unparen(e).(type) {
	case *ast.BinaryExpr:
		return e.Op == token.LAND || e.Op == token.LOR
	case *ast.UnaryExpr:
		return e.Op == token.NOT
	}
	return false
}

// Pattern returns the low 64 bits of a constant, in two's complement.
func Pattern(value constant.Value) uint64 {
	if value.Kind() == constant.Bool {
		return uint64(count(constant.BoolVal(value)))
	}
	low := constant.BinaryOp(constant.ToInt(value), token.AND, constant.MakeUint64(1<<64-1))
	n, _ := constant.Uint64Val(low)
	return n
}

func count(isSo bool) int {
	if isSo {
		return 1
	}
	return 0
}
