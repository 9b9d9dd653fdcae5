// Finds the calls that may change memory, and the expressions that Go may evaluate on either side
// of one.

package gosource

import (
	"go/ast"
	"go/token"
	"go/types"
	"slices"
)

// Disturbs reports whether a node is a call or a receive during which any memory might change.
func (p *Package) Disturbs(node ast.Node) bool {
	switch node := node.(type) {
	case *ast.UnaryExpr:
		return node.Op == token.ARROW
	case *ast.CallExpr:
		if builtin := p.Builtin(node); builtin != "" {
			return slices.Contains([]string{"append", "clear", "close", "copy"}, builtin) || p.deletesWord(node)
		}
		helper, _ := p.Helper(node)
		return !p.Types[node.Fun].IsType() && helper == nil && !onlyComputes(p.callee(node))
	}
	return false
}

// HasDisturbance reports whether anything in e disturbs memory.
func (p *Package) HasDisturbance(e ast.Expr) bool {
	for node := range ast.Preorder(e) {
		if p.Disturbs(node) {
			return true
		}
	}
	return false
}

func onlyComputes(function *types.Func) bool {
	if function == nil || function.Pkg() == nil {
		return false
	}
	path := function.Pkg().Path()
	return path == "math" || path == "math/bits" || function.FullName() == "errors.New"
}

// IsUnordered reports whether e is evaluated beside a call that disturbs memory, as g is in
// `g | f()`. Go doesn't say which of the two comes first.
func (p *Package) IsUnordered(e ast.Expr) bool { return p.unordered[e] }

func (p *Package) findUnordered() {
	p.unordered = map[ast.Expr]bool{}
	for _, file := range p.Syntax {
		for node := range ast.Preorder(file) {
			switch node := node.(type) {
			case *ast.AssignStmt, *ast.ExprStmt, *ast.ReturnStmt, *ast.IncDecStmt, *ast.SendStmt,
				*ast.GoStmt, *ast.DeferStmt, *ast.ValueSpec:
				p.markUnordered(node)
			case *ast.IfStmt:
				p.markUnordered(node.Cond)
			case *ast.ForStmt:
				p.markUnordered(node.Cond)
			case *ast.SwitchStmt:
				p.markUnordered(node.Tag)
			case *ast.RangeStmt:
				p.markUnordered(node.X)
			case *ast.CaseClause:
				for _, e := range node.List {
					p.markUnordered(e)
				}
			}
		}
	}
}

// An expression is only sure to come before the calls that it's an argument of.
func (p *Package) markUnordered(whole ast.Node) {
	if whole == nil {
		return
	}
	calls := 0
	enclosing := map[ast.Expr]int{}
	depths := []int{0}
	ast.Inspect(whole, func(node ast.Node) bool {
		if node == nil {
			depths = depths[:len(depths)-1]
			return false
		}
		if _, ok := node.(*ast.FuncLit); ok {
			return false
		}
		depth := depths[len(depths)-1]
		if e, ok := node.(ast.Expr); ok {
			enclosing[e] = depth
		}
		if p.Disturbs(node) {
			calls, depth = calls+1, depth+1
		}
		depths = append(depths, depth)
		return true
	})
	for e, depth := range enclosing {
		if depth < calls {
			p.unordered[e] = true
		}
	}
}
