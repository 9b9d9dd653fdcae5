// Works out what code that isn't followed may read.

package gosource

import (
	"go/ast"
	"go/token"
	"go/types"
	"maps"
	"slices"
)

// Reads says what some code may read, which is all that's reached through these variables and
// fields, and whatever the routines that it runs may read.
type Reads struct {
	Variables []int // By position.
	Fields    []string
	Runs      []int // By index.
}

// ReadsOf is for a routine's own code. It leaves out the routine's variables, since whatever a
// caller gives it counts as read.
func (p *Package) ReadsOf(routine *Routine) Reads {
	r := p.newReader()
	r.walk(routine.Body, true)
	maps.DeleteFunc(r.variables, func(variable *types.Var, _ bool) bool { return routine.Owns(variable) })
	return r.result()
}

// ReadsIn is for calls, and for the functions that loops range over. It leaves out the calls among
// their operands that disturb memory by themselves.
func (p *Package) ReadsIn(code ...ast.Expr) Reads {
	r := p.newReader()
	for _, e := range code {
		if call, ok := e.(*ast.CallExpr); ok {
			r.call(call, false)
		}
		r.run(e)
		r.walk(e, false)
	}
	return r.result()
}

// Deferred returns the calls of a routine's defer statements.
func Deferred(routine *Routine) (calls []ast.Expr) {
	for node := range nodesIn(routine) {
		if s, ok := node.(*ast.DeferStmt); ok {
			calls = append(calls, s.Call)
		}
	}
	return calls
}

type reader struct {
	*Package
	variables map[*types.Var]bool
	fields    map[string]bool
	runs      map[int]bool
	opened    map[types.Type]bool
}

func (p *Package) newReader() reader {
	return reader{p, map[*types.Var]bool{}, map[string]bool{}, map[int]bool{}, map[types.Type]bool{}}
}

func (r reader) result() Reads {
	found := Reads{Fields: slices.Sorted(maps.Keys(r.fields)), Runs: slices.Sorted(maps.Keys(r.runs))}
	for variable := range r.variables {
		found.Variables = append(found.Variables, int(variable.Pos()))
	}
	slices.Sort(found.Variables)
	return found
}

// walk goes into calls that disturb memory only if it's deep.
func (r reader) walk(code ast.Node, isDeep bool) {
	isUnread := map[ast.Expr]bool{} // It's only part of a longer path, or is only written.
	ast.Inspect(code, func(node ast.Node) bool {
		e, _ := node.(ast.Expr)
		switch node := node.(type) {
		case *ast.AssignStmt:
			for _, target := range node.Lhs {
				isUnread[target] = node.Tok == token.ASSIGN && isScalar(r.TypeOf(target))
			}
		case *ast.KeyValueExpr:
			name, ok := node.Key.(*ast.Ident)
			isUnread[node.Key] = ok && r.Variable(name) != nil && r.Variable(name).IsField()
		case *ast.FuncLit:
			r.run(node)
			return false
		case *ast.CallExpr:
			if isDeep || !r.Disturbs(node) {
				r.call(node, isDeep)
			}
			return false
		case *ast.SelectorExpr:
			if receiver, isMethod := r.receiver(node); isMethod {
				r.given(receiver, isDeep)
				return false
			}
			isUnread[node.Sel] = true
		}
		if name := LastName(e); name != nil {
			if !isUnread[e] {
				r.use(r.Variable(name), r.TypeOf(e))
			}
			isUnread[operandOf(e)] = true
		}
		return true
	})
}

// use is for a value of type t that's in a variable or a field, or is reached from it with no name.
func (r reader) use(variable *types.Var, t types.Type) {
	switch {
	case variable == nil:
		return
	case variable.IsField():
		r.fields[variable.Name()] = true
	case isScalar(variable.Type()) && !r.Escapes(variable) && variable.Parent() != variable.Pkg().Scope():
		// It's a local, and isn't in memory.
	case !r.variables[variable]:
		r.variables[variable] = true
		for _, source := range r.sources[variable] {
			r.walk(source, false)
		}
	}
	r.open(t)
}

// open adds the fields that a value of this type leads to, if they hold integers or bools.
func (r reader) open(t types.Type) {
	fields, ok := innermost(t).(*types.Struct)
	if !ok || r.opened[fields] {
		return
	}
	r.opened[fields] = true
	for i := range fields.NumFields() {
		if field := fields.Field(i); field.Pkg() != nil && field.Pkg().Scope() == r.scope {
			if isScalar(innermost(field.Type())) {
				r.fields[field.Name()] = true
			}
			r.open(field.Type())
		}
	}
}

func (r reader) call(call *ast.CallExpr, isDeep bool) {
	if builtin := r.Builtin(call); builtin == "len" || builtin == "cap" {
		return
	}
	r.run(call.Fun)
	if _, isMethod := r.receiver(call.Fun); !isMethod {
		r.walk(call.Fun, isDeep)
		if selector, ok := ast.Unparen(call.Fun).(*ast.SelectorExpr); ok && r.Uses[selector.Sel] == nil {
			r.walk(selector.X, isDeep) // It's the receiver, of a type that wasn't loaded.
		}
	}

	// The code of a helper, or of a lock, shows just which fields of a struct it reads.
	callee := r.declaredCallee(call)
	isPlain := callee != nil && (r.isPure(callee) || onlyLocks(callee))
	for _, a := range r.arguments(call) {
		if _, isStruct := pointee(r.typeOfArgument(a)).Underlying().(*types.Struct); !isStruct || !isPlain {
			r.given(a, isDeep)
		}
	}
	for _, e := range call.Args {
		r.run(e)
		if callee == nil && r.Disturbs(call) {
			r.runMethods(r.TypeOf(e))
		}
	}
}

func onlyLocks(routine *Routine) bool {
	return !slices.ContainsFunc(routine.Body.List, func(s ast.Stmt) bool {
		call, ok := loneValue(s).(*ast.CallExpr)
		return !ok || LastName(call.Fun) == nil ||
			!slices.Contains([]string{"Lock", "Unlock", "RLock", "RUnlock"}, LastName(call.Fun).Name)
	})
}

func (r reader) given(a argument, isDeep bool) {
	if len(a.embedded) > 0 {
		r.use(a.embedded[len(a.embedded)-1], r.typeOfArgument(a))
	} else {
		r.walk(a.written, isDeep)
	}
}

// run is for an expression that may be a function, which may then be called.
func (r reader) run(e ast.Expr) {
	for _, routine := range r.routinesFor(e) {
		if routine != nil {
			r.runs[routine.Index] = true
		}
	}
	if function := r.callee(&ast.CallExpr{Fun: e}); function != nil {
		r.runMethod(function)
	}
}

// runMethods is for a value that's passed to other code. That can only print a number or a string.
func (r reader) runMethods(t types.Type) {
	_, isBasic := t.Underlying().(*types.Basic)
	methods := types.NewMethodSet(t)
	for i := range methods.Len() {
		method := methods.At(i).Obj().(*types.Func)
		if method.Exported() && !isBasic || method.Name() == "String" || method.Name() == "Error" {
			r.runMethod(method)
		}
	}
}

// runMethod takes an interface's method to be any of the package's that has its name.
func (r reader) runMethod(method *types.Func) {
	receiver := method.Signature().Recv()
	for _, each := range r.methods[method.Name()] {
		if each == method.Origin() || receiver != nil && types.IsInterface(receiver.Type()) {
			r.runs[r.bodies[each].Index] = true
		}
	}
}

// findSources finds what's assigned to each variable that may lead to a word, or hold a copy of one.
func (p *Package) findSources() {
	p.sources = map[*types.Var][]ast.Expr{}
	for _, routine := range p.Routines {
		for a := range ownAssignments(routine) {
			name, ok := ast.Unparen(a.target).(*ast.Ident)
			if ok && !isScalar(p.TypeOf(name)) && a.source != nil {
				p.sources[p.Variable(name)] = append(p.sources[p.Variable(name)], a.source)
			}
		}
	}
}
