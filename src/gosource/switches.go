// Puts the clauses of a switch or a select in the order that Go takes them.

package gosource

import (
	"go/ast"
	"go/token"
	"slices"
)

// A Clause is one case of a switch. The default has no values.
type Clause struct {
	Values []ast.Expr
	Body   []ast.Stmt // It includes the bodies that it falls through to.
}

// Clauses returns a switch's cases in the order that they're tried.
func Clauses(s *ast.SwitchStmt) []Clause {
	clauses := make([]Clause, len(s.Body.List))
	for i, written := range slices.Backward(s.Body.List) {
		clause := written.(*ast.CaseClause)
		clauses[i] = Clause{clause.List, clause.Body}
		if fallsThrough(clause.Body) {
			clauses[i].Body = slices.Concat(clause.Body, clauses[i+1].Body)
		}
	}
	if i := slices.IndexFunc(clauses, func(c Clause) bool { return len(c.Values) == 0 }); i >= 0 {
		return slices.Concat(clauses[:i], clauses[i+1:], clauses[i:i+1])
	}
	return clauses
}

func fallsThrough(body []ast.Stmt) bool {
	for _, s := range slices.Backward(body) {
		switch s := s.(type) {
		case *ast.EmptyStmt:
			continue
		case *ast.LabeledStmt:
			return fallsThrough([]ast.Stmt{s.Stmt})
		case *ast.BranchStmt:
			return s.Tok == token.FALLTHROUGH
		}
		break
	}
	return false
}

// SelectOperands returns a select's channels and the values that it may send, in order.
func SelectOperands(s *ast.SelectStmt) (operands []ast.Expr) {
	channel := func(receive ast.Expr) ast.Expr { return ast.Unparen(receive).(*ast.UnaryExpr).X }
	for _, clause := range s.Body.List {
		switch comm := clause.(*ast.CommClause).Comm.(type) {
		case *ast.SendStmt:
			operands = append(operands, comm.Chan, comm.Value)
		case *ast.ExprStmt:
			operands = append(operands, channel(comm.X))
		case *ast.AssignStmt:
			operands = append(operands, channel(comm.Rhs[0]))
		}
	}
	return operands
}
