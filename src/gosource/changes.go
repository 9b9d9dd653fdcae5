// Describes an assignment to memory, and how a callee's looks to its caller.

package gosource

import (
	"go/ast"
	"go/types"
	"slices"
)

// A change is an assignment to an integer or a bool that's in memory.
type change struct {
	reach
	spot   spot
	name   string // The last name in the target, or "" if that's the root's.
	isWord bool   // It isn't a bool.
	work   work
}

// Two changes may be to one place if they have the same spot, or if either is anywhere.
type spot struct {
	variable *types.Var
	field    string // It's "[]" for an element.
}

var anywhere, element = spot{}, spot{field: "[]"}

func (c change) mayMeet(other change) bool {
	return c.spot == other.spot || c.spot == anywhere || other.spot == anywhere
}

type changes map[change]bool

// names returns the last name in each one's target.
func (all changes) names() []string {
	var names []string
	for c := range all {
		if c.name != "" {
			names = append(names, c.name)
		} else if c.root != nil {
			names = append(names, c.root.Name())
		}
	}
	return names
}

func (p *Package) spotOf(e ast.Expr) spot {
	switch e := ast.Unparen(e).(type) {
	case *ast.Ident:
		return spot{variable: p.Variable(e)}
	case *ast.SelectorExpr:
		if p.Selections[e] == nil {
			return p.spotOf(e.Sel)
		}
		return spot{field: e.Sel.Name}
	case *ast.IndexExpr:
		return element
	}
	return anywhere
}

// partsOf returns a change for each integer and bool that's in a value of this type.
func partsOf(t types.Type, whole change) []change {
	var parts []change
	switch t := t.Underlying().(type) {
	case *types.Struct:
		for i := range t.NumFields() {
			whole.spot, whole.name = spot{field: t.Field(i).Name()}, t.Field(i).Name()
			parts = append(parts, partsOf(t.Field(i).Type(), whole)...)
		}
		return parts
	case *types.Array:
		whole.spot = element
		return partsOf(t.Elem(), whole)
	case *types.Basic:
		whole.isWord = t.Info()&types.IsInteger != 0 || t.Kind() == types.Invalid
	}
	if _, isGeneric := types.Unalias(t).(*types.TypeParam); isGeneric {
		whole.isWord = true
	}
	if whole.isWord || isScalar(t) {
		return []change{whole}
	}
	return nil
}

// assignedBy returns the changes that are written in the routine itself.
func (p *Package) assignedBy(routine *Routine) changes {
	found := changes{}
	for a := range ownAssignments(routine) {
		name, isName := ast.Unparen(a.target).(*ast.Ident)
		if isName && (name.Name == "_" || p.Variable(name) == nil || routine.Owns(p.Variable(name)) && !p.Escapes(p.Variable(name))) {
			continue
		}
		whole := change{reach: p.reach(a.target), spot: p.spotOf(a.target), work: p.workOf(a, routine)}
		if last := LastName(a.target); last != nil && p.Variable(last) != whole.root {
			whole.name = last.Name
		}
		for _, part := range partsOf(p.TypeOf(a.target), whole) {
			found[part] = true
		}
	}
	return found
}

// outlasting leaves out the changes to the routine's private memory.
func (p *Package) outlasting(all changes, routine *Routine) changes {
	found := changes{}
	for c := range all {
		if c.depth = min(c.depth, deepest); !p.isPrivate(c.reach, routine) {
			found[c] = true
		}
	}
	return found
}

// seenFrom adds a callee's changes as its caller sees them.
func (p *Package) seenFrom(found changes, callee *Routine, made changes, arguments []argument) {
	for c := range made {
		if i := slices.Index(callee.Parameters, c.root); i >= 0 && len(arguments) == len(callee.Parameters) {
			c = p.through(c, arguments[i])
		} else if callee.Owns(c.root) {
			c.reach = reach{}
		}
		found[c] = true
	}
}

// through takes a change that's made through a parameter to one of what was passed for it.
func (p *Package) through(c change, a argument) change {
	passed, isAddress := ast.Unparen(a.written), a.adjust < 0
	if address, ok := passed.(*ast.UnaryExpr); ok {
		passed, isAddress = address.X, true
	}
	if c.spot == anywhere && c.depth == 1 && isAddress && len(a.embedded) == 0 {
		c.spot = p.spotOf(passed)
	}
	c.reach = p.reachOf(a).deeper(c.depth)
	if c.name == "" && len(a.embedded) > 0 {
		c.name = a.embedded[len(a.embedded)-1].Name()
	} else if last := LastName(passed); c.name == "" && last != nil && p.Variable(last) != c.root {
		c.name = last.Name
	}
	return c
}
