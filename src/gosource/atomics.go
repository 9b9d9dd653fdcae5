// Finds the calls that may lead to an Or or an And of sync/atomic.

package gosource

import (
	"go/ast"
	"go/types"
	"slices"
	"strings"
)

// atomicIn returns a call of an Or or an And of sync/atomic, which is this call or one that it may
// lead to. Otherwise it returns nil.
func (p *Package) atomicIn(call *ast.CallExpr) *ast.CallExpr {
	if p.atomic == nil {
		return nil
	}
	if p.isAtomic(call) {
		return call
	}
	for _, callee := range p.MayRun(call) {
		if inner := p.atomics[callee]; inner != nil {
			return inner
		}
	}
	return nil
}

func (p *Package) findAtomics() {
	p.atomics = map[*Routine]*ast.CallExpr{}
	for hasGrown := p.atomic != nil; hasGrown; {
		hasGrown = false
		for _, routine := range p.Routines {
			for _, call := range routine.calls {
				if p.atomics[routine] == nil {
					p.atomics[routine] = p.atomicIn(call)
					hasGrown = hasGrown || p.atomics[routine] != nil
				}
			}
		}
	}
}

// isAtomic is also true of a call that's handed one.
func (p *Package) isAtomic(call *ast.CallExpr) bool {
	return p.atomic != nil && slices.ContainsFunc(slices.Concat([]ast.Expr{call.Fun}, call.Args), func(e ast.Expr) bool {
		return p.namesAtomic(e) || slices.ContainsFunc(p.valuesFor(e), p.namesAtomic)
	})
}

func (p *Package) namesAtomic(e ast.Expr) bool {
	name := LastName(e)
	if name == nil || !strings.HasPrefix(name.Name, "Or") && !strings.HasPrefix(name.Name, "And") {
		return false
	}
	isMethod := name.Name == "Or" || name.Name == "And"
	if function, ok := p.Uses[name].(*types.Func); ok {
		signature := function.Signature()
		mayStandFor := isMethod && signature.Recv() != nil && types.IsInterface(signature.Recv().Type()) &&
			signature.Params().Len() == 1 && signature.Results().Len() == 1 && isScalar(signature.Params().At(0).Type())
		return function.Pkg() == p.atomic || mayStandFor
	}

	// Without Go, sync/atomic isn't loaded, and there are only names to go by.
	selector, ok := ast.Unparen(e).(*ast.SelectorExpr)
	if !ok || p.Uses[name] != nil || p.atomic.Scope().Len() > 0 {
		return false
	}
	imported, _ := p.Uses[LastName(selector.X)].(*types.PkgName)
	return isMethod || imported != nil && imported.Imported() == p.atomic
}
