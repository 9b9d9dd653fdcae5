// Says where a pointer, a slice or a map that's assigned may lead, for the tracer's second names.

package gosource

import (
	"go/ast"
	"go/constant"
	"go/token"
	"go/types"
)

// A Lead is a path of the routine's, which a value that's assigned may lead to.
type Lead struct {
	Path      ast.Expr
	IsAddress bool     // The value points to the path. Otherwise it leads where the path does.
	IsGuess   bool     // It may lead to anything that's reached from the path.
	Fields    []string // Those that a guess may lead to.
}

// MayLead reports whether a value of this type may lead to a word.
func (p *Package) MayLead(t types.Type) bool {
	_, isStruct := innermost(t).(*types.Struct)
	return !isScalar(t) && (isStruct || isScalar(innermost(t)))
}

// isSelfContained reports whether a value of this type holds no pointer, slice or map.
func isSelfContained(t types.Type) bool {
	switch t := t.Underlying().(type) {
	case *types.Array:
		return isSelfContained(t.Elem())
	case *types.Struct:
		for i := range t.NumFields() {
			if !isSelfContained(t.Field(i).Type()) {
				return false
			}
		}
	case *types.Pointer, *types.Slice, *types.Map:
		return false
	}
	return true
}

// Leads returns none if the target is given new memory, or a copy.
func (p *Package) Leads(target, source ast.Expr) []Lead {
	if !IsAggregate(p.TypeOf(target)) && types.Identical(p.TypeOf(target).Underlying(), p.TypeOf(source).Underlying()) {
		if lead := p.exactLead(source); lead != nil {
			return []Lead{*lead}
		}
	}
	if isSelfContained(p.TypeOf(target)) || p.CopiesPlaces(source) && types.Identical(p.TypeOf(target), p.TypeOf(source)) {
		return nil
	}
	return p.guesses(source, true)
}

func (p *Package) exactLead(source ast.Expr) *Lead {
	lead := Lead{Path: plain(source)}
	switch e := lead.Path.(type) {
	case *ast.UnaryExpr:
		if e.Op == token.AND {
			lead = Lead{Path: p.container(e), IsAddress: true}
		}
	case *ast.SliceExpr:
		if low := p.Types[e.Low].Value; e.Low == nil || low != nil && constant.Sign(low) == 0 {
			lead.Path = p.container(e.X)
		}
	}
	if root, _ := p.Path(lead.Path); root == nil || p.HasDisturbance(source) {
		return nil
	}
	return &lead
}

// guesses has a lead for each path in the code that may lead to a word. If it's the routine's own
// code, it also has those of the package variables that its calls return.
func (p *Package) guesses(code ast.Node, isOwn bool) (leads []Lead) {
	ast.Inspect(code, func(node ast.Node) bool {
		e, _ := node.(ast.Expr)
		if _, isLiteral := e.(*ast.FuncLit); isLiteral || e != nil && isScalar(p.TypeOf(e)) {
			return false
		}
		if call, ok := e.(*ast.CallExpr); ok && isOwn {
			leads = append(leads, p.returnedBy(p.declaredCallee(call))...)
		}
		name := LastName(e)
		if name == nil || p.Variable(name) == nil || !p.MayLead(p.TypeOf(e)) {
			return true
		}
		path := namedPart(e)
		if root, _ := p.Path(path); root == nil || root.IsField() {
			return true
		}
		found := p.newReader()
		found.fields[name.Name] = true
		found.open(p.TypeOf(e))
		leads = append(leads, Lead{Path: path, IsGuess: true, Fields: found.result().Fields})
		return false
	})
	return leads
}

// namedPart returns as much of a path as has only names in it.
func namedPart(e ast.Expr) ast.Expr {
	if IsPlainPath(e) || operandOf(e) == nil {
		return e
	}
	return namedPart(operandOf(e))
}

func (p *Package) returnedBy(routine *Routine) (leads []Lead) {
	if routine == nil {
		return nil
	}
	for node := range nodesIn(routine) {
		if s, ok := node.(*ast.ReturnStmt); ok {
			for _, lead := range p.guesses(s, false) {
				if root, _ := p.Path(lead.Path); !routine.Owns(root) {
					leads = append(leads, lead)
				}
			}
		}
	}
	return leads
}
