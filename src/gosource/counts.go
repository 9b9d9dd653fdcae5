// Mends the types of shift counts.

package gosource

import (
	"go/ast"
	"go/token"
	"go/types"
)

// typeCounts gives the count in `x >> (1 << n)` the type uint, as Go's compiler does. go/types leaves
// it untyped.
func (p *Package) typeCounts() {
	for _, file := range p.Syntax {
		for node := range ast.Preorder(file) {
			switch node := node.(type) {
			case *ast.BinaryExpr:
				if node.Op == token.SHL || node.Op == token.SHR {
					p.typeCount(node.Y)
				}
			case *ast.AssignStmt:
				if node.Tok == token.SHL_ASSIGN || node.Tok == token.SHR_ASSIGN {
					p.typeCount(node.Rhs[0])
				}
			}
		}
	}
}

func (p *Package) typeCount(e ast.Expr) {
	found := p.Types[e]
	if found.Type != types.Typ[types.UntypedInt] && found.Type != types.Typ[types.UntypedFloat] {
		return
	}
	found.Type = types.Typ[types.Uint]
	p.Types[e] = found
	switch e := e.(type) {
	case *ast.ParenExpr:
		p.typeCount(e.X)
	case *ast.UnaryExpr:
		p.typeCount(e.X)
	case *ast.BinaryExpr:
		p.typeCount(e.X)
		p.typeCount(e.Y)
	}
}
