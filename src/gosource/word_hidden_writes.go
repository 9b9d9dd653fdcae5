// Serves only --word. Finds the code that may write the word without showing in a trace.

package gosource

import (
	"go/ast"
	"go/token"
	"go/types"
	"slices"
	"strings"
)

// A search looks for the writes to a word that no trace shows.
type search struct {
	*Word
	followed map[ast.Node]bool
	uses     map[*types.Var][]*ast.Ident
	visited  map[visit]bool
}

type visit struct {
	parameter  *types.Var
	isFollowed bool
}

// HiddenWrites returns the code that may write the word, given the calls, literals and targets of
// assignments that are traced.
func (w *Word) HiddenWrites(followed map[ast.Node]bool) (found []Code) {
	s := search{Word: w, followed: followed, uses: map[*types.Var][]*ast.Ident{}}
	for code := range w.allCode {
		if name, ok := code.Node.(*ast.Ident); ok && w.Uses[name] != nil && w.parameters[w.Variable(name)] {
			s.uses[w.Variable(name)] = append(s.uses[w.Variable(name)], name)
		}
	}
	for code := range w.allCode {
		if e, ok := code.Node.(ast.Expr); ok && ast.Unparen(e) == e {
			s.visited = map[visit]bool{}
			if write := s.writeAt(e, code.Routine); write != nil {
				found = append(found, Code{write, w.routineAt(write)})
			}
		}
	}
	return found
}

func (s search) writeAt(e ast.Expr, routine *Routine) ast.Node {
	receiver, isMethod := s.receiver(e)
	name, _ := e.(*ast.Ident)
	literal, _ := e.(*ast.CompositeLit)
	switch {
	case s.isNamed(e):
		return s.writeTo(e, true)
	case name != nil && s.holders[s.Variable(name)] && s.Uses[name] != nil && !s.isAssigned(e):
		return s.writeThrough(e, true)
	case isMethod && len(receiver.embedded) > 0 && s.lends(e):
		return s.writeByMethod(e, true)
	case s.mayPromote(e):
		return e
	case literal != nil && s.ValueIn(literal) != nil && !s.followed[literal]:
		return e
	case name != nil && s.isUnresolved(name) && s.mayMeanWord(name, routine):
		return s.statementAt(e)
	case s.owner != nil && s.mayFillStruct(e):
		return e
	}
	return nil
}

// writeTo is for e that's the word. isFollowed is false if the way to it isn't.
func (s search) writeTo(e ast.Expr, isFollowed bool) ast.Node {
	user, _ := s.user(e)
	if s.isAssigned(e) && !(isFollowed && s.followed[e]) {
		return user
	}
	if address, ok := user.(*ast.UnaryExpr); ok && address.Op == token.AND {
		return s.writeThrough(address, isFollowed)
	}
	if method, ok := user.(*ast.SelectorExpr); ok {
		return s.writeByMethod(method, isFollowed)
	}
	return nil
}

// writeThrough is for e that points to the word.
func (s search) writeThrough(e ast.Expr, isFollowed bool) ast.Node {
	user, part := s.user(e)
	switch user := user.(type) {
	case *ast.BinaryExpr:
		return nil
	case *ast.StarExpr:
		return s.writeTo(user, isFollowed)
	case *ast.SelectorExpr:
		return s.writeByMethod(user, isFollowed)
	case *ast.CallExpr:
		if s.isPointerConversion(user) {
			return s.writeThrough(user, isFollowed)
		}
		i := slices.IndexFunc(s.arguments(user), func(a argument) bool { return a.written == part })
		return s.writeByCall(user, i, isFollowed)
	}
	targets, sources := sidesOf(user)
	if i := slices.Index(sources, part); i >= 0 && len(targets) == len(sources) {
		if name, ok := targets[i].(*ast.Ident); ok && (name.Name == "_" || s.holders[s.Variable(name)]) {
			return nil // A holder's own uses are searched.
		}
	}
	return user
}

func (s search) writeByMethod(method ast.Expr, isFollowed bool) ast.Node {
	if function, ok := s.Uses[LastName(method)].(*types.Func); ok && !isPointer(function.Signature().Recv().Type()) {
		return nil // It's given a copy.
	}
	if user, part := s.user(method); isCallOf(user, part) {
		return s.writeByCall(user.(*ast.CallExpr), 0, isFollowed)
	}
	return method
}

// mayPromote reports whether e may stand for a method that an embedded word gives its struct, and that
// writes it. An interface or a method expression runs that with nothing to show the word's address.
func (s search) mayPromote(e ast.Expr) bool {
	selector, _ := e.(*ast.SelectorExpr)
	selection := s.Selections[selector]
	if !s.declaration.Embedded() || selection == nil {
		return false
	}
	isPromoted := selection.Kind() == types.MethodExpr && len(selection.Index()) > 1
	return (isPromoted || types.IsInterface(selection.Recv())) && slices.ContainsFunc(s.methods[selector.Sel.Name], func(method *types.Func) bool {
		receiver := method.Signature().Recv()
		return types.Identical(receiver.Type(), types.NewPointer(s.declaration.Type())) && s.writesThrough(receiver, s.bodies[method], false)
	})
}

func isCallOf(node ast.Node, function ast.Expr) bool {
	call, ok := node.(*ast.CallExpr)
	return ok && call.Fun == function
}

// writeByCall is for a call whose argument at index i, counting any receiver, points to the word.
func (s search) writeByCall(call *ast.CallExpr, i int, isFollowed bool) ast.Node {
	function := s.callee(call)
	if function == nil || s.bodies[function.Origin()] == nil || i < 0 {
		return unless(s.onlyReads(call), call)
	}
	callee := s.bodies[function.Origin()]
	parameter := callee.Parameters[min(i, len(callee.Parameters)-1)]
	return unless(isPointer(parameter.Type()) && !s.writesThrough(parameter, callee, isFollowed && s.followed[call]), call)
}

// writesThrough is for a parameter that points to the word.
func (s search) writesThrough(parameter *types.Var, callee *Routine, isFollowed bool) bool {
	if s.visited[visit{parameter, isFollowed}] {
		return false
	}
	s.visited[visit{parameter, isFollowed}] = true
	return slices.ContainsFunc(s.uses[parameter], func(use *ast.Ident) bool {
		return s.writeThrough(use, isFollowed && s.routineAt(use) == callee) != nil
	})
}

func unless(isHarmless bool, node ast.Node) ast.Node {
	if isHarmless {
		return nil
	}
	return node
}

// onlyReads reports whether a call is known not to write through its arguments.
func (p *Package) onlyReads(call *ast.CallExpr) bool {
	switch path, name := p.library(call); {
	case path == "fmt" || path == "log" || path == "log/slog":
		return !strings.Contains(strings.ToLower(name), "scan")
	case path == "sync/atomic":
		return strings.HasPrefix(name, "Load")
	case strings.HasPrefix(path, "encoding/"):
		return name == "Write" || name == "Encode" || strings.HasPrefix(name, "Marshal")
	}
	return strings.HasPrefix(p.Builtin(call), "print")
}
