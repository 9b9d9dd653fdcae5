// Decides which maps hold words, and which strings are their keys.

package gosource

import (
	"go/ast"
	"go/types"
	"slices"
)

// IsWordMap reports whether the package assigns to an integer or a bool by way of a map of this
// type. Any other map is only a table to look things up in, and its elements aren't places.
func (p *Package) IsWordMap(t types.Type) bool {
	return slices.ContainsFunc(p.wordMaps, func(m types.Type) bool { return types.Identical(m, t.Underlying()) })
}

func (p *Package) findWordMaps() {
	for _, routine := range p.Routines {
		for _, call := range routine.calls {
			if p.Builtin(call) == "delete" {
				p.shrunkMaps = append(p.shrunkMaps, p.TypeOf(call.Args[0]).Underlying())
			}
		}
		for a := range ownAssignments(routine) {
			for e := a.target; e != nil && isScalar(p.TypeOf(a.target)); e = operandOf(e) {
				if m, ok := p.TypeOf(e).Underlying().(*types.Map); ok && !p.IsWordMap(m) {
					p.wordMaps = append(p.wordMaps, m)
				}
			}
		}
	}
}

// IsKey reports whether a variable is a string that picks an element of a word map, in its routine
// or in one that it's passed to, and that only its routine's own assignments can change.
func (p *Package) IsKey(variable *types.Var) bool { return p.keys[variable] }

// KnowsKey reports whether the element that e picks from a word map can be told from the others.
func (p *Package) KnowsKey(e *ast.IndexExpr) bool {
	key := p.TypeOf(e.X).Underlying().(*types.Map).Key()
	return isScalar(key) && isScalar(p.TypeOf(e.Index)) ||
		IsString(key) && (p.Types[e.Index].Value != nil || p.keyUses[ast.Unparen(e.Index)])
}

func (p *Package) findKeys() {
	p.keys, p.keyUses = map[*types.Var]bool{}, map[ast.Expr]bool{}
	for known := -1; known < len(p.keyUses) && len(p.wordMaps) > 0; {
		known = len(p.keyUses)
		for _, routine := range p.Routines {
			for _, e := range p.keysIn(routine) {
				name, ok := ast.Unparen(e).(*ast.Ident)
				if ok && IsString(p.TypeOf(name)) && routine.Owns(p.Variable(name)) && !p.Escapes(p.Variable(name)) {
					p.keys[p.Variable(name)], p.keyUses[name] = true, true
				}
			}
		}
	}
}

// keysIn returns what the routine uses as a key, or puts in a variable that's known to be one.
func (p *Package) keysIn(routine *Routine) (keys []ast.Expr) {
	for node := range nodesIn(routine) {
		switch e := node.(type) {
		case *ast.IndexExpr:
			if p.IsWordMap(p.TypeOf(e.X)) {
				keys = append(keys, e.Index)
			}
		case *ast.CallExpr:
			if p.deletesWord(e) {
				keys = append(keys, e.Args[1])
			} else if callee, arguments := p.declaredCallee(e), p.arguments(e); callee != nil && len(arguments) == len(callee.Parameters) {
				for i, a := range arguments {
					if p.keys[callee.Parameters[i]] {
						keys = append(keys, a.written)
					}
				}
			}
		}
	}
	for a := range ownAssignments(routine) {
		if name, ok := a.target.(*ast.Ident); ok && p.keys[p.Variable(name)] {
			keys = append(keys, a.source)
		}
	}
	return keys
}

func (p *Package) deletesWord(call *ast.CallExpr) bool {
	return p.Builtin(call) == "delete" && len(call.Args) == 2 && p.IsWordMap(p.TypeOf(call.Args[0]))
}

// Deleted returns m[k] for a `delete(m, k)` that does no more than make that element read as zero.
// Otherwise it returns nil.
func (p *Package) Deleted(call *ast.CallExpr) ast.Expr {
	if !p.deletesWord(call) || p.postponed[call] || slices.ContainsFunc(call.Args, p.HasDisturbance) {
		return nil
	}
	element := &ast.IndexExpr{X: call.Args[0], Index: call.Args[1], Rbrack: call.Rparen}
	if t := p.LookedUp(element); t != nil {
		p.Types[element] = types.TypeAndValue{Type: t}
		return element
	}
	return nil
}

// LookedUp returns the type of w in `w, ok := m[k]`, if e is such a place and holds an integer or a
// bool. Otherwise it returns nil.
func (p *Package) LookedUp(e ast.Expr) types.Type {
	element, isIndex := e.(*ast.IndexExpr)
	if root, _ := p.Path(e); root == nil || !isIndex {
		return nil
	}
	if m, ok := p.TypeOf(element.X).Underlying().(*types.Map); ok && isScalar(m.Elem()) {
		return m.Elem()
	}
	return nil
}
