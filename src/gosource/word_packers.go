// Serves only --word. Finds code that may have packed what a trace takes as an input.

package gosource

import (
	"go/ast"
	"go/constant"
	"go/token"
	"go/types"
	"slices"
)

// packers holds what's needed to tell a plain reading from a value that may have been packed.
type packers struct {
	assignments map[*types.Var][]assignment // To each variable, or to what's reached from it.
	passedFor   map[*types.Var][]ast.Expr   // What the package's calls give each parameter, unless it's a pointer.
	variadic    map[*types.Var]bool
	packing     map[*Routine]bool
}

func (w *Word) findPackers() {
	w.assignments, w.variadic = map[*types.Var][]assignment{}, map[*types.Var]bool{}
	w.passedFor = map[*types.Var][]ast.Expr{}
	for _, routine := range w.Routines {
		for _, call := range routine.calls {
			w.notePassed(call)
		}
		for a := range ownAssignments(routine) {
			root := w.reach(a.target).root
			w.assignments[root] = append(w.assignments[root], a)
		}
	}
	for name, object := range w.Defs {
		if field, ok := w.parents[name].(*ast.Field); ok {
			if _, isVariadic := field.Type.(*ast.Ellipsis); isVariadic {
				w.variadic[object.(*types.Var)] = true
			}
		}
	}
	w.packing = w.withCallers(w.MayRun, w.mayPack)
}

func (w *Word) notePassed(call *ast.CallExpr) {
	arguments := w.arguments(call)
	for _, callee := range w.routinesFor(call.Fun) {
		for i := range min(len(arguments), len(callee.Parameters)) {
			if parameter := callee.Parameters[i]; !isPointer(parameter.Type()) {
				w.passedFor[parameter] = append(w.passedFor[parameter], arguments[i].written)
			}
		}
	}
}

// mayPack reports whether a node works out an integer, or chooses one by a branch.
func (w *Word) mayPack(node ast.Node) bool {
	switch node := node.(type) {
	case *ast.BinaryExpr:
		return w.isArithmetic(node)
	case *ast.CallExpr:
		_, isDropped := w.parents[node].(*ast.ExprStmt)
		return !isDropped && w.routinesFor(node.Fun) == nil && w.isGivenReadings(node)
	case *ast.ReturnStmt:
		return w.choosesConstant(node, node.Results)
	case *ast.AssignStmt:
		isUpdate := node.Tok != token.ASSIGN && node.Tok != token.DEFINE
		return isUpdate && mayBeInteger(w.TypeOf(node.Lhs[0])) || w.choosesConstant(node, node.Rhs)
	}
	return false
}

func mayBeInteger(t types.Type) bool { return isInteger(t) || isInvalid(t) || types.IsInterface(t) }

func (p *Package) isArithmetic(e *ast.BinaryExpr) bool {
	return e.Op.Precedence() >= token.ADD.Precedence() && p.Types[e].Value == nil && mayBeInteger(p.TypeOf(e))
}

func (w *Word) choosesConstant(s ast.Stmt, values []ast.Expr) bool {
	return w.routines[w.parents[s]] == nil && slices.ContainsFunc(values, func(e ast.Expr) bool {
		value := w.Types[e].Value
		return value != nil && value.Kind() == constant.Int && constant.Sign(value) != 0
	})
}

// isGivenReadings reports whether a function is given integers or bools that aren't constants.
func (w *Word) isGivenReadings(call *ast.CallExpr) bool {
	if builtin := w.Builtin(call); w.Types[call.Fun].IsType() || builtin != "" && builtin != "append" {
		return false
	}
	if receiver, ok := w.receiver(call.Fun); ok && isScalar(w.typeOfArgument(receiver)) {
		return true
	}
	return slices.ContainsFunc(call.Args, func(e ast.Expr) bool {
		return w.Types[e].Value == nil && !isInvalid(w.TypeOf(e)) && partsOf(w.TypeOf(e), change{}) != nil || w.hasArithmetic(e)
	})
}

func (w *Word) hasArithmetic(e ast.Expr) bool {
	for node := range ast.Preorder(e) {
		if binary, ok := node.(*ast.BinaryExpr); ok && w.isArithmetic(binary) {
			return true
		}
	}
	return false
}

// Packer returns code that may have packed the value of e, which is taken as an input, or else nil.
func (w *Word) Packer(e ast.Expr) ast.Node { return w.packer(e, map[*types.Var]bool{}) }

// PackerOf is the same for whatever is in a variable, or is reached from it.
func (w *Word) PackerOf(variable *types.Var) ast.Node {
	return w.packerOf(variable, map[*types.Var]bool{})
}

func (w *Word) packer(e ast.Expr, seen map[*types.Var]bool) ast.Node {
	switch e := ast.Unparen(e).(type) {
	case *ast.Ident:
		return w.packerOf(w.Variable(e), seen)
	case *ast.BinaryExpr:
		return unless(!w.isArithmetic(e), e)
	case *ast.CallExpr:
		if w.Types[e.Fun].IsType() {
			return w.packer(e.Args[0], seen)
		}
		if w.isGivenReadings(e) || slices.ContainsFunc(w.routinesFor(e.Fun), w.mayPackIn) {
			return e
		}
		if w.Builtin(e) == "" {
			return w.firstPacker(append([]ast.Expr{e.Fun}, e.Args...), seen) // It may hand one of those back.
		}
	case *ast.CompositeLit:
		return w.firstPacker(e.Elts, seen)
	case *ast.KeyValueExpr:
		return w.packer(e.Value, seen)
	case *ast.TypeAssertExpr:
		return w.packer(e.X, seen)
	case *ast.UnaryExpr:
		return w.packer(e.X, seen)
	case *ast.StarExpr:
		return w.packer(e.X, seen)
	case *ast.SelectorExpr:
		return w.packer(e.X, seen)
	case *ast.IndexExpr:
		return w.packer(e.X, seen)
	case *ast.SliceExpr:
		return w.packer(e.X, seen)
	}
	return nil
}

func (w *Word) mayPackIn(routine *Routine) bool {
	return w.packing[routine] || routine.Unchecked != nil
}

func (w *Word) firstPacker(all []ast.Expr, seen map[*types.Var]bool) ast.Node {
	for _, e := range all {
		if found := w.packer(e, seen); found != nil {
			return found
		}
	}
	return nil
}

// A package variable is an input, and so is whatever a parameter points to. A parameter that's an
// integer only gets here if no caller's value for it is followed.
func (w *Word) packerOf(variable *types.Var, seen map[*types.Var]bool) ast.Node {
	if variable == nil || seen[variable] || variable.IsField() || variable.Parent() == variable.Pkg().Scope() {
		return nil
	}
	seen[variable] = true
	if w.parameters[variable] && (isInteger(variable.Type()) || w.variadic[variable] || isAny(variable.Type())) {
		return &ast.Ident{NamePos: variable.Pos(), Name: variable.Name()}
	}
	if w.parameters[variable] {
		return w.firstPacker(w.passedFor[variable], seen)
	}
	for _, a := range w.assignments[variable] {
		if a.isUpdate {
			return w.statementAt(a.target)
		}
		if found := w.packer(a.source, seen); found != nil {
			return found
		}
	}
	return nil
}
