// Finds where routines use an integer from one that isn't traced.

package gosource

import (
	"fmt"
	"go/ast"
	"go/types"
	"slices"
)

// A Dependence is a call that gives an integer from a routine that isn't traced, or that may run
// code which uses one.
type Dependence struct {
	Call *ast.CallExpr
	Uses [][]string // For each such integer that's used, the names that its width may be declared by.
	Runs []int      // The routines that have dependences themselves, by index.
}

// Dependences returns those of each routine, given the routines that aren't traced.
func (p *Package) Dependences(isUntraced map[*Routine]bool) map[*Routine][]Dependence {
	if len(isUntraced) == 0 {
		return nil
	}
	uses, callers := map[*ast.CallExpr][][]string{}, map[*Routine][]*Routine{}
	var waiting []*Routine
	for _, routine := range p.Routines {
		targets := targetsOfCalls(routine)
		for _, call := range routine.calls {
			for _, callee := range p.MayRun(call) {
				callers[callee] = append(callers[callee], routine)
			}
			callees := p.routinesFor(call.Fun)
			if i := slices.IndexFunc(callees, func(r *Routine) bool { return isUntraced[r] && r.Results != nil }); i >= 0 {
				if uses[call] = p.usedIntegers(call, callees[i], targets[call]); uses[call] != nil {
					waiting = append(waiting, routine)
				}
			}
		}
	}

	depends := map[*Routine]bool{}
	for ; len(waiting) > 0; waiting = waiting[1:] {
		if routine := waiting[0]; !depends[routine] {
			depends[routine], waiting = true, append(waiting, callers[routine]...)
		}
	}

	found := map[*Routine][]Dependence{}
	for routine := range depends {
		for _, call := range routine.calls {
			each := Dependence{Call: call, Uses: uses[call]}
			for _, callee := range p.MayRun(call) {
				if depends[callee] {
					each.Runs = append(each.Runs, callee.Index)
				}
			}
			if each.Uses != nil || each.Runs != nil {
				found[routine] = append(found[routine], each)
			}
		}
	}
	return found
}

// targetsOfCalls has what each call's results are assigned to. For a call that's a statement of its
// own that's an empty list, and there's no entry for one that's part of an expression.
func targetsOfCalls(routine *Routine) map[ast.Expr][]ast.Expr {
	found := map[ast.Expr][]ast.Expr{}
	for node := range nodesIn(routine) {
		switch s := node.(type) {
		case *ast.ExprStmt:
			found[ast.Unparen(s.X)] = []ast.Expr{}
		case *ast.GoStmt:
			found[s.Call] = []ast.Expr{}
		case *ast.DeferStmt:
			found[s.Call] = []ast.Expr{}
		case *ast.AssignStmt, *ast.ValueSpec:
			targets, sources := sidesOf(s)
			for i, source := range sources {
				if found[ast.Unparen(source)] = targets; len(sources) == len(targets) {
					found[ast.Unparen(source)] = targets[i : i+1]
				}
			}
		}
	}
	return found
}

func (p *Package) usedIntegers(call *ast.CallExpr, callee *Routine, targets []ast.Expr) (uses [][]string) {
	helper, _ := p.Helper(call)
	for i := range callee.Results {
		if !p.mayBeInteger(call, callee, i) || targets != nil && i >= len(targets) {
			continue
		}
		names := []string{p.Text(call), fmt.Sprint(p.Text(call), "#", i+1)}
		if targets != nil {
			name, _ := ast.Unparen(targets[i]).(*ast.Ident)
			if name != nil && name.Name == "_" {
				continue
			}
			if declared, ok := p.Defs[name].(*types.Var); ok && helper == nil && !HidesVariable(declared) {
				names = append(names, name.Name)
			}
		}
		uses = append(uses, names)
	}
	return uses
}

// mayBeInteger is for the result at index i. One whose type wasn't loaded may be, unless it's written
// as a pointer.
func (p *Package) mayBeInteger(call *ast.CallExpr, callee *Routine, i int) bool {
	t := p.TypeOf(call)
	if all, ok := t.(*types.Tuple); ok && i < all.Len() {
		t = all.At(i).Type()
	}
	basic, ok := t.Underlying().(*types.Basic)
	if !ok || basic.Kind() != types.Invalid {
		return ok && basic.Info()&types.IsInteger != 0
	}
	for node := range ast.Preorder(callee.node) {
		if field, ok := node.(*ast.Field); ok && declares(field, callee.Results[i]) {
			_, isPointer := field.Type.(*ast.StarExpr)
			return !isPointer
		}
	}
	return true
}
