// The Go side of syntax.stet, which reduces checked Go code to that module's statements. The glue
// has to be one file, so whatever doesn't need those types is in gosource.
//
// All that serves only --word is in the last section. The rest calls its methods whose names begin
// with watch, and a reader of the usual report's code can skip those.
package main

import (
	"cmp"
	"fmt"
	"go/ast"
	"go/constant"
	"go/token"
	"go/types"
	"slices"

	"bittrace/src/gosource"
)

// Read returns the package's functions and directives, in the order that they're written.
func Read(files []File, target Target) (Package, error) {
	p, err := load(files, target)
	if err != nil {
		return Package{}, err
	}
	return reduce(p), nil
}

func load(files []File, target Target) (*gosource.Package, error) {
	var sources []gosource.File
	for _, file := range files {
		sources = append(sources, gosource.File(file))
	}
	return gosource.Load(sources, gosource.Target(target))
}

func reduce(p *gosource.Package) Package {
	var reduced Package
	all, isUntraced := newLowerings(gosource.NoWord{Package: p}), map[*gosource.Routine]bool{}
	for _, routine := range p.Routines {
		function := all.of(p, routine).function
		if reduced.Functions = append(reduced.Functions, function); function.Obstacle != nil {
			isUntraced[routine] = true
		}
	}
	for routine, dependences := range p.Dependences(isUntraced) {
		function := &reduced.Functions[routine.Index]
		for _, each := range dependences {
			file, line, column := p.Locate(each.Call.Pos())
			site := Site{file, line, column, p.Text(each.Call)}
			function.Dependences = append(function.Dependences, Dependence{site, each.Uses, each.Runs})
		}
	}
	reduced.Directives = directives(p, "bits:width")
	return reduced
}

func directives(p *gosource.Package, keyword string) (found []Directive) {
	for _, comment := range p.Directives(keyword) {
		file, line, column := p.Locate(comment.Pos)
		directive := Directive{Site: Site{file, line, column, comment.Text}}
		if comment.Function != nil {
			_, first, start := p.Locate(comment.Function.Pos())
			_, last, end := p.Locate(comment.Function.End())
			directive.Scope = &Lines{file, first, last, start, end}
		}
		found = append(found, directive)
	}
	return found
}

// A lowering is one function that's being reduced.
type lowering struct {
	*gosource.Package
	others   lowerings
	focus    gosource.Focus
	routine  *gosource.Routine
	locals   []Local
	slots    map[*types.Var]int
	forms    []Form
	bodies   [][]Statement
	emitted  []Statement
	assigned []int   // The slot of each set statement so far.
	labels   int     // How many have been handed out.
	scopes   []scope // The innermost is last.
	deferred []ast.Expr
	hasGoto  bool
	followed []ast.Node // See lowerings.

	arguments      int // How many calls' arguments are being reduced.
	depth, deepest int // See mostDepth.

	// The operands that a select has already evaluated, each with its value if that's a scalar.
	evaluated map[ast.Expr]*Expression
}

// An obstacle is the value of the panic that abandons a function.
type obstacle Site

// The tracer recurses for each level of a function's nesting, and of its helpers'. A level takes
// some 600 bytes, so this many leave a quarter of the usual 8 MiB of stack.
const mostDepth = 10240

// How many levels each of these takes.
const bodyDepth, operandDepth, callDepth = 1, 2, 8

type lowered struct {
	function Function
	depth    int
}

type lowerings struct {
	focus gosource.Focus
	known map[*gosource.Routine]lowered

	// The calls that are traced in place, and the stores to the word, in functions that are traced.
	followed map[ast.Node]bool
}

func newLowerings(focus gosource.Focus) lowerings {
	return lowerings{focus, map[*gosource.Routine]lowered{}, map[ast.Node]bool{}}
}

func (all lowerings) of(p *gosource.Package, routine *gosource.Routine) lowered {
	if _, isKnown := all.known[routine]; !isKnown {
		function, depth := lower(p, all, routine)
		all.known[routine] = lowered{function, depth}
	}
	return all.known[routine]
}

func lower(p *gosource.Package, others lowerings, routine *gosource.Routine) (function Function, depth int) {
	l := &lowering{Package: p, others: others, focus: others.focus, routine: routine, slots: map[*types.Var]int{}, bodies: [][]Statement{noEffects: nil}}
	l.evaluated, l.deferred = map[ast.Expr]*Expression{}, gosource.Deferred(routine)
	function.Site, function.Reads = l.siteAt(routine.Pos, routine.Name), Reads(p.ReadsOf(routine))
	defer func() {
		switch problem := recover().(type) {
		case nil:
		case obstacle:
			function.Obstacle = (*Site)(&problem)
		default:
			panic(problem)
		}
	}()

	if routine.Unchecked != nil {
		l.refuse(routine.Unchecked, "can't be checked beside a name from a package that wasn't loaded")
	}
	l.disturbIf(routine.Outer != nil) // The function around it has already run for a while.
	for _, parameter := range routine.Parameters {
		if l.isTracked(parameter) || l.IsKey(parameter) {
			function.Parameters = append(function.Parameters, l.slot(parameter))
		}
	}
	for _, result := range routine.Results {
		l.declare(result)
		if l.isTracked(result) {
			function.Results = append(function.Results, l.slot(result))
		}
	}
	function.ChangedNames, function.OwnNames = p.ChangedNames(routine), p.OwnNames(routine)
	function.DeclaredNames = p.DeclaredNames(routine)
	function.ReplacedNames, function.HasDefer = p.ReplacedNames(routine), routine.HasDefer
	if call, inner := p.FirstUnfollowedCall(routine); call != nil {
		site := l.site(call)
		if inner != call {
			site.Text += ", which runs " + l.Text(inner)
		}
		function.Unfollowed = &site
		function.ChangedNames = append(function.ChangedNames, p.NamesChangedByCalls(routine)...)
	}
	l.statements(routine.Body.List)
	l.beforeReturn()
	l.emit(StatementFinish{})
	l.markSetOnce(function.Parameters)
	function.Locals, function.Forms, function.HasGoto = l.locals, l.forms, l.hasGoto
	function.Body, function.Bodies = len(l.bodies), append(l.bodies, l.emitted)
	for _, node := range l.followed {
		others.followed[node] = true
	}
	return function, l.deepest
}

func (l *lowering) markSetOnce(parameters []int) {
	counts := make([]int, len(l.locals))
	for _, slot := range slices.Concat(parameters, l.assigned) {
		counts[slot]++
	}
	for slot, count := range counts {
		l.locals[slot].IsSetOnce = count == 1
	}
}

func (l *lowering) ascend(levels int) { l.depth -= levels }

func (l *lowering) descend(levels int) {
	l.requireDepth(levels)
	l.depth += levels
}

// requireDepth abandons the function unless the tracer can go this many levels deeper from here.
func (l *lowering) requireDepth(levels int) {
	if l.deepest = max(l.deepest, l.depth+levels); l.depth+levels > mostDepth {
		panic(obstacle(l.siteAt(l.routine.Pos, "it has too many cases in a switch, or its code nests too deeply")))
	}
}

func (l *lowering) refuse(node ast.Node, reason string) {
	panic(obstacle(l.siteAt(node.Pos(), fmt.Sprintf("`%s` %s", l.Text(node), reason))))
}

func (l *lowering) emit(statement Statement) { l.emitted = append(l.emitted, statement) }

func (l *lowering) set(slot int, value Expression) {
	l.assigned = append(l.assigned, slot)
	l.emit(StatementSet{slot, value})
}

// The first body of every function is empty.
const noEffects = 0

// capture makes a body of the statements that build emits.
func (l *lowering) capture(build func()) int {
	outer := l.emitted
	l.emitted = nil
	l.descend(bodyDepth)
	build()
	l.ascend(bodyDepth)
	l.bodies, l.emitted = append(l.bodies, l.emitted), outer
	return len(l.bodies) - 1
}

func (l *lowering) expression(site Site, shape Shape, form Form) Expression {
	l.forms = append(l.forms, form)
	return Expression{site, shape, len(l.forms) - 1}
}

func pointerTo(e Expression) *Expression { return &e }

func (l *lowering) branch(condition Expression, ifTrue, ifFalse func()) {
	l.emit(StatementBranch{Branch{condition, l.capture(ifTrue), l.capture(ifFalse)}})
}

func (l *lowering) siteAt(pos token.Pos, text string) Site {
	file, line, column := l.Locate(pos)
	return Site{file, line, column, text}
}

func (l *lowering) site(node ast.Node) Site {
	switch e := node.(type) {
	case *ast.BinaryExpr:
		return l.siteAt(e.OpPos, l.Text(e))
	case *ast.SelectorExpr, *ast.IndexExpr, *ast.StarExpr:
		return l.siteAt(e.Pos(), l.Spelling(e.(ast.Expr)))
	}
	return l.siteAt(node.Pos(), l.Text(node))
}

// Types and variables

// shape returns "" unless t is an integer type or a bool type.
func (l *lowering) shape(t types.Type) Shape {
	basic, ok := t.Underlying().(*types.Basic)
	switch {
	case !ok:
		return ""
	case basic.Info()&types.IsBoolean != 0:
		return ShapeBool
	case basic.Info()&types.IsInteger == 0 || basic.Info()&types.IsUntyped != 0:
		return ""
	case basic.Info()&types.IsUnsigned != 0:
		return Shape(fmt.Sprint("uint", 8*l.Sizes.Sizeof(basic)))
	default:
		return Shape(fmt.Sprint("int", 8*l.Sizes.Sizeof(basic)))
	}
}

func (l *lowering) isScalar(t types.Type) bool { return l.shape(t) != "" }

// isTracked reports whether a variable has a slot, which means that only this routine's own
// assignments can change it, or those of a setter that it's lent to.
func (l *lowering) isTracked(variable *types.Var) bool {
	return l.routine.Owns(variable) && l.isScalar(variable.Type()) && (!l.Escapes(variable) || l.IsOnlyLent(variable))
}

func (l *lowering) newSlot(name string, shape Shape) int {
	l.locals = append(l.locals, Local{Name: name, Shape: shape})
	return len(l.locals) - 1
}

func (l *lowering) slot(variable *types.Var) int {
	if _, ok := l.slots[variable]; !ok {
		l.slots[variable] = l.newSlot(cmp.Or(variable.Name(), l.routine.Name+"(…)"), cmp.Or(l.shape(variable.Type()), keyShape))
	}
	return l.slots[variable]
}

// A string that's a map's key is followed as a number that stands for it.
const keyShape = ShapeUint64

// pin evaluates a value now, for use after later statements.
func (l *lowering) pin(value Expression) Expression {
	slot := l.newSlot(value.Site.Text, value.Shape)
	l.set(slot, value)
	return l.expression(value.Site, value.Shape, FormLocal{slot})
}

// Expressions

var operators = map[token.Token]Operator{
	token.AND: OperatorGate{GateBitAnd}, token.OR: OperatorGate{GateBitOr},
	token.XOR: OperatorGate{GateBitXor}, token.AND_NOT: OperatorGate{GateAndNot},
	token.SHL: OperatorShift{DirectionLeft}, token.SHR: OperatorShift{DirectionRight},
	token.ADD: OperatorAdd{}, token.SUB: OperatorSubtract{}, token.MUL: OperatorMultiply{},
	token.QUO: OperatorDivide{DivisionQuotient}, token.REM: OperatorDivide{DivisionRemainder},
}

var relations = map[token.Token]Relation{
	token.EQL: RelationEqual, token.NEQ: RelationNotEqual,
	token.LSS: RelationLess, token.LEQ: RelationAtMost,
	token.GTR: RelationGreater, token.GEQ: RelationAtLeast,
}

func (l *lowering) number(site Site, shape Shape, n uint64) Expression {
	return l.expression(site, shape, FormConstant{n})
}

// scalar reduces an expression whose value is an integer or a bool.
func (l *lowering) scalar(e ast.Expr) Expression { return l.scalarAs(e, l.shape(l.TypeOf(e))) }

// scalarAs takes the shape from where the value is used, which is known even if its own type isn't.
func (l *lowering) scalarAs(e ast.Expr, shape Shape) Expression {
	return l.watchRead(e, l.unmarked(e, shape))
}

func (l *lowering) unmarked(e ast.Expr, shape Shape) Expression {
	if pinned := l.evaluated[e]; pinned != nil {
		return *pinned
	}
	l.descend(operandDepth)
	defer l.ascend(operandDepth)
	e = ast.Unparen(e)
	if value := l.Types[e].Value; value != nil {
		if inverse, ok := e.(*ast.UnaryExpr); ok && inverse.Op == token.XOR {
			// Go has worked it out, but `w & ^m` clears bits where the same number might pick them.
			return l.expression(l.site(e), shape, FormInvert{l.number(l.site(inverse.X), shape, ^gosource.Pattern(value))})
		}
		return l.number(l.site(e), shape, gosource.Pattern(value))
	}
	if l.isScalar(l.TypeOf(e)) || gosource.IsLogical(e) {
		if form := l.form(e, shape); form != nil {
			return l.expression(l.site(e), shape, form)
		}
		if place := l.place(e, l.index); place != nil {
			return l.expression(l.site(e), shape, FormLoad{Load{*place, l.Text(e), l.IsUnordered(e)}})
		}
	}
	effects := l.capture(func() { l.operands(e) })
	return l.expression(l.site(e), shape, FormOutside{Outside{l.Spelling(e), l.written(e), effects, l.unplaced(e), l.formula(e)}})
}

func (l *lowering) formula(e ast.Expr) *Formula {
	if work, subject := l.Formula(e); work != "" {
		return &Formula{work, l.place(subject, l.index), gosource.HasElements(l.TypeOf(subject))}
	}
	return nil
}

func (l *lowering) written(e ast.Expr) Written {
	found := Written{Text: l.Spelling(e), Packer: l.watchPacker(e)}
	for node := range ast.Preorder(e) {
		if name, ok := node.(*ast.Ident); ok && l.isTracked(l.Variable(name)) {
			found.Locals = append(found.Locals, l.slot(l.Variable(name)))
		}
	}
	return found
}

// unplaced returns nil if e doesn't name any memory.
func (l *lowering) unplaced(e ast.Expr) *Unplaced {
	names := gosource.NamesIn(e)
	if names == nil {
		return nil
	}
	found := &Unplaced{Names: names, IsUnordered: l.IsUnordered(e)}
	if root, steps := l.WrittenPath(e); !l.HasDisturbance(e) {
		found.WrittenAs = l.placeAt(root, steps, l.index)
	}
	return found
}

func (l *lowering) condition(e ast.Expr) Expression { return l.scalarAs(e, ShapeBool) }

func (l *lowering) outside(site Site, shape Shape, source Written, effects int) Expression {
	return l.expression(site, shape, FormOutside{Outside{site.Text, source, effects, nil, nil}})
}

// place returns nil if e isn't reached from a variable.
func (l *lowering) place(e ast.Expr, index func(ast.Expr) Expression) *Place {
	root, steps := l.Path(e)
	return l.placeAt(root, steps, index)
}

func (l *lowering) placeAt(root *types.Var, steps []ast.Expr, index func(ast.Expr) Expression) *Place {
	if root == nil {
		return nil
	}
	place := l.placeOf(root)
	for _, step := range steps {
		switch step := step.(type) {
		case *ast.SelectorExpr:
			place.Steps = append(append(place.Steps, embeddedSteps(l.EmbeddedIn(step), false)...), StepField{step.Sel.Name})
		case *ast.IndexExpr:
			switch {
			case !l.IsWordMap(l.TypeOf(step.X)):
				place.Steps = append(place.Steps, StepElement{index(step.Index)})
			case l.KnowsKey(step):
				place.Steps = append(place.Steps, StepEntry{index(step.Index), !l.isScalar(l.TypeOf(step.Index))})
			default:
				place.Steps = append(place.Steps, StepWrittenEntry{l.written(step.Index)})
			}
		case *ast.StarExpr:
			place.Steps = append(place.Steps, StepPointee{})
		}
	}
	return place
}

func embeddedSteps(fields []gosource.Embedded, mayShow bool) (steps []Step) {
	for _, field := range fields {
		if mayShow && field.IsShown {
			steps = append(steps, StepField{field.Name})
		} else {
			steps = append(steps, StepEmbedded{field.Name})
		}
	}
	return steps
}

func (l *lowering) placeOf(variable *types.Var) *Place {
	return &Place{Root: int(variable.Pos()), Name: variable.Name(), IsOwn: l.routine.Owns(variable), Packer: l.watchPackerOf(variable)}
}

func (l *lowering) index(e ast.Expr) Expression {
	if gosource.IsString(l.TypeOf(e)) {
		return l.key(e)
	}
	return l.scalarAs(e, cmp.Or(l.shape(l.TypeOf(e)), ShapeInt64))
}

// key returns the number that stands for a string, and doesn't evaluate it.
func (l *lowering) key(e ast.Expr) Expression {
	e = ast.Unparen(e)
	if value := l.Types[e].Value; value != nil && value.Kind() == constant.String {
		return l.expression(l.site(e), keyShape, FormString{value.ExactString()})
	}
	if name, ok := e.(*ast.Ident); ok && l.isOwnKey(l.Variable(name)) {
		return l.expression(l.site(e), keyShape, FormLocal{l.slot(l.Variable(name))})
	}
	return l.outside(l.site(e), keyShape, l.written(e), noEffects)
}

func (l *lowering) isOwnKey(variable *types.Var) bool {
	return l.IsKey(variable) && l.routine.Owns(variable)
}

func (l *lowering) pinnedIndex(e ast.Expr) Expression { return l.pin(l.index(e)) }

// rightSide reduces the second operand of op, whose first has this shape.
func (l *lowering) rightSide(op token.Token, e ast.Expr, shape Shape) Expression {
	if op == token.SHL || op == token.SHR {
		shape = cmp.Or(l.shape(l.TypeOf(e)), ShapeUint64) // A constant count may be untyped.
	}
	return l.scalarAs(e, shape)
}

// form returns nil if the value comes from outside.
func (l *lowering) form(e ast.Expr, shape Shape) Form {
	switch e := e.(type) {
	case *ast.Ident:
		if variable := l.Variable(e); l.isTracked(variable) {
			return FormLocal{l.slot(variable)}
		}
	case *ast.UnaryExpr:
		switch e.Op {
		case token.ADD:
			return l.forms[l.scalar(e.X).Form]
		case token.SUB:
			zero := l.number(l.site(e), shape, 0)
			return FormBinary{Binary{Operator: OperatorSubtract{}, Left: zero, Right: l.scalar(e.X)}}
		case token.XOR, token.NOT:
			return FormInvert{l.scalarAs(e.X, shape)}
		}
	case *ast.BinaryExpr:
		if operator, ok := operators[e.Op]; ok {
			l.ascend(operandDepth) // The tracer takes `a | b | c` in a loop.
			left := l.scalar(e.X)
			l.descend(operandDepth)
			return FormBinary{Binary{Operator: operator, Left: left, Right: l.rightSide(e.Op, e.Y, shape)}}
		}
		if relation, ok := relations[e.Op]; !ok {
			return FormLogical{Logical{e.Op == token.LAND, l.condition(e.X), l.condition(e.Y)}}
		} else if l.isScalar(l.TypeOf(e.X)) && l.isScalar(l.TypeOf(e.Y)) {
			return FormCompare{Comparison{relation, l.scalar(e.X), l.scalar(e.Y), true}}
		}
	case *ast.CallExpr:
		if l.Types[e.Fun].IsType() && l.isScalar(l.TypeOf(e.Args[0])) {
			return FormConvert{l.scalar(e.Args[0])}
		}
		if builtin := l.Builtin(e); builtin == "min" || builtin == "max" {
			return l.extreme(e, shape, map[string]Relation{"min": RelationAtMost, "max": RelationAtLeast}[builtin])
		}
		var results []*Expression
		if statements := l.capture(func() { results = l.callInPlace(e) }); results != nil {
			return FormAfter{statements, *results[0]}
		}
	}
	return nil
}

// extreme reduces min or max to branches, so that it narrows a value as a written clamp does.
func (l *lowering) extreme(e *ast.CallExpr, shape Shape, beats Relation) Form {
	slot := l.newSlot(l.Text(e), shape)
	l.locals[slot].Extreme = &beats
	best := l.expression(l.site(e), shape, FormLocal{slot})
	statements := l.capture(func() {
		l.set(slot, l.scalarAs(e.Args[0], shape))
		for _, argument := range e.Args[1:] {
			next := l.pin(l.scalarAs(argument, shape))
			stands := l.expression(l.site(e), ShapeBool, FormCompare{Comparison{beats, best, next, false}})
			l.branch(stands, func() {}, func() { l.set(slot, next) })
		}
	})
	return FormAfter{statements, best}
}

// effects evaluates an expression of any type, whose value isn't followed any further.
func (l *lowering) effects(expressions ...ast.Expr) {
	for _, e := range expressions {
		_, isEvaluated := l.evaluated[e]
		switch {
		case e == nil || isEvaluated || l.Types[e].Value != nil || l.Types[e].IsType():
		case l.isScalar(l.TypeOf(e)):
			l.emit(StatementDiscard{l.scalar(e)})
		case gosource.IsLogical(e):
			l.emit(StatementDiscard{l.condition(e)})
		default:
			l.operands(ast.Unparen(e))
		}
	}
}

// operands evaluates the parts of an expression, since they may hold packing code of their own.
func (l *lowering) operands(e ast.Expr) {
	switch e := e.(type) {
	case *ast.CallExpr:
		if setter, arguments := l.focus.Setter(e); setter != nil {
			l.callSetter(e, setter, arguments)
		} else {
			l.call(e)
		}
	case *ast.CompositeLit:
		for i := range e.Elts {
			label, element := l.element(e, i)
			if !l.watchLooseElement(e, element) {
				l.handOver(label, element)
			}
		}
	case *ast.BinaryExpr:
		if operators[e.Op] != nil {
			l.requireNoBits(e, l.TypeOf(e))
		}
		l.effects(e.X, e.Y)
	case *ast.UnaryExpr:
		l.effects(e.X)
		l.disturbIf(l.Disturbs(e))
	case *ast.IndexExpr:
		l.effects(e.X, e.Index)
	case *ast.SliceExpr:
		l.effects(e.X, e.Low, e.High, e.Max)
	case *ast.SelectorExpr:
		l.effects(e.X)
	case *ast.StarExpr:
		l.effects(e.X)
	case *ast.TypeAssertExpr:
		l.effects(e.X)
	}
}

// element evaluates the key of a literal's element, and returns its label and its value.
func (l *lowering) element(literal *ast.CompositeLit, i int) (label string, value ast.Expr) {
	pair, ok := literal.Elts[i].(*ast.KeyValueExpr)
	if !ok {
		return fmt.Sprint("element ", i), literal.Elts[i]
	}
	if _, isName := pair.Key.(*ast.Ident); !isName {
		l.effects(pair.Key)
	}
	return "element " + l.Text(pair.Key), pair.Value
}

// requireNoBits is for arithmetic that isn't traced, which is only safe to skip on floats and strings.
func (l *lowering) requireNoBits(node ast.Node, t types.Type) {
	basic, ok := t.Underlying().(*types.Basic)
	if !ok || basic.Info()&(types.IsFloat|types.IsComplex|types.IsString) == 0 {
		l.refuse(node, "has a type that's generic, or that comes from a package that wasn't loaded")
	}
}

// handOver evaluates an expression whose value leaves the function other than as a result.
func (l *lowering) handOver(label string, e ast.Expr) {
	if l.isScalar(l.TypeOf(e)) {
		l.emit(StatementOutput{Output{Label: label, Value: l.scalar(e), IsArgument: l.arguments > 0}})
	} else {
		l.effects(e)
	}
}

// Calls

// call is for one that isn't traced in place.
func (l *lowering) call(e *ast.CallExpr) {
	if l.Types[e.Fun].IsType() {
		l.effects(e.Args...)
		return
	}
	l.effects(e.Fun)
	l.arguments++
	for i, argument := range e.Args {
		l.handOver(fmt.Sprintf("argument %d of %s", i+1, l.Text(e.Fun)), argument)
	}
	l.arguments--
	if deleted := l.Deleted(e); deleted != nil {
		l.emit(StatementStore{*l.place(deleted, l.index), l.number(l.site(e), l.shape(l.TypeOf(deleted)), 0)})
	} else if l.Disturbs(e) && slices.Contains(l.deferred, ast.Expr(e)) {
		l.runUnseen() // It reads nothing until the function returns.
	} else if l.Disturbs(e) {
		l.runUnseen(e)
	}
}

// callInPlace is for a call of a helper or a setter, and returns a value for each result that's a
// scalar. For any other source it emits nothing, and returns nil.
func (l *lowering) callInPlace(source ast.Expr) []*Expression {
	e, ok := source.(*ast.CallExpr)
	if !ok {
		return nil
	}
	if setter, arguments := l.focus.Setter(e); setter != nil {
		return l.callSetter(e, setter, arguments)
	}
	if helper, arguments := l.Helper(e); helper != nil && slices.ContainsFunc(helper.Results, l.holdsScalar) {
		return l.emitCall(Call{}, e, helper, arguments)
	}
	return nil
}

func (l *lowering) callSetter(e *ast.CallExpr, setter *gosource.Routine, arguments []ast.Expr) []*Expression {
	call := Call{IsSetter: true, IsPacking: l.Packs(e, l.routine), Reads: Reads(l.ReadsIn(e))}
	return l.emitCall(call, e, setter, arguments)
}

// emitCall fills in what's the same for a helper and a setter.
func (l *lowering) emitCall(call Call, e *ast.CallExpr, callee *gosource.Routine, arguments []ast.Expr) []*Expression {
	call.Site, call.Function, call.Rewrites = l.site(e), callee.Index, l.Rewrites(callee)
	l.requireDepth(callDepth + l.others.of(l.Package, callee).depth) // The tracer runs it from here.
	for i, parameter := range callee.Parameters {
		l.pass(&call, e, i, parameter, arguments[i])
	}
	call.WordPointers = l.watchPointers(e, callee)
	results := make([]*Expression, len(callee.Results))
	for i, result := range callee.Results {
		if shape := l.shape(result.Type()); shape != "" {
			slot := l.newSlot(call.Site.Text, shape)
			call.Results, l.assigned = append(call.Results, slot), append(l.assigned, slot)
			results[i] = pointerTo(l.expression(call.Site, shape, FormLocal{slot}))
		}
	}
	l.emit(StatementCall{call})
	l.followed = append(l.followed, e)
	return results
}

// pass evaluates the argument at index i, counting any receiver, and adds it to the call.
func (l *lowering) pass(call *Call, e *ast.CallExpr, i int, parameter *types.Var, argument ast.Expr) {
	if shape := l.shape(parameter.Type()); shape != "" {
		call.Arguments = append(call.Arguments, l.pin(l.watchArgument(e, i, l.unmarked(argument, shape))))
	} else if l.IsKey(parameter) {
		l.effects(argument)
		call.Arguments = append(call.Arguments, l.pin(l.key(argument)))
	} else if r, ok := l.Reference(e, i, l.routine); !ok {
		l.effects(argument)
		call.Others = append(call.Others, l.Text(argument))
	} else if name, ok := r.Path.(*ast.Ident); ok && l.isTracked(l.Variable(name)) {
		slot := l.slot(l.Variable(name))
		call.Loans, l.assigned = append(call.Loans, Loan{int(parameter.Pos()), slot}), append(l.assigned, slot)
	} else {
		call.References = append(call.References, l.reference(r))
	}
}

func (l *lowering) reference(r gosource.Reference) Reference {
	if r.Earlier != nil {
		l.operands(r.Earlier)
	}
	place := l.place(r.Path, l.pinnedIndex)
	place.Steps = append(place.Steps, embeddedSteps(r.Embedded, true)...)
	if r.IsPointee {
		place.Steps = append(place.Steps, StepPointee{})
	}
	reduced := Reference{int(r.Parameter.Pos()), *place, nil, r.IsPart, r.IsAddress, r.IsFixed, l.IsUnordered(r.Path) || r.Earlier != nil}
	if r.Slice != nil {
		if r.Slice.Low != nil {
			reduced.Offset = pointerTo(l.pinnedIndex(r.Slice.Low))
		}
		l.effects(r.Slice.High, r.Slice.Max)
	}
	return reduced
}

func (l *lowering) holdsScalar(variable *types.Var) bool { return l.isScalar(variable.Type()) }

func (l *lowering) disturbIf(condition bool) {
	if condition {
		l.emit(StatementDisturb{})
	}
}

func (l *lowering) runUnseen(code ...ast.Expr) { l.emit(StatementRunUnseen{Reads(l.ReadsIn(code...))}) }

// Assignments

// A target is where an assignment puts a value.
type target struct {
	site    Site
	written ast.Expr // It's nil unless the code names it.
	shape   Shape    // It's "" unless the value is an integer or a bool.
	slot    *int     // It's nil unless the target is a tracked variable.
	key     *int     // The slot of a string that's a key.
	place   *Place   // It's nil for those too, and where the target isn't reached from a variable.

	unplaced *Unplaced  // What a read is of, if there's neither.
	variable *types.Var // It's nil unless the target is a whole variable.

	holdsPlaces   bool // Assigning it may change what some path reads.
	isSubject     bool // A formula may depend on it.
	isNew         bool // The assignment declares it.
	hidesVariable bool // And another variable has its name.
}

// inputName makes the input in `temp := read()` known as temp. In `temp = read()` it isn't, or a
// width that was declared for the earlier temp would apply to it.
func (to target) inputName(otherwise string) string {
	if to.isNew && !to.hidesVariable {
		return to.site.Text
	}
	return otherwise
}

// inputSite is for the value at index i, of the several that source gives.
func (to target) inputSite(source string, i int) Site {
	site := to.site
	site.Text = to.inputName(fmt.Sprint(source, "#", i+1))
	return site
}

func (l *lowering) variableTarget(variable *types.Var, site Site) target {
	to := l.typedTarget(variable.Type(), site)
	to.variable = variable
	to.holdsPlaces = to.holdsPlaces && variable.Name() != "" // No path can begin at an unnamed result.
	if l.isTracked(variable) {
		slot := l.slot(variable)
		to.slot = &slot
	} else if l.IsKey(variable) {
		slot := l.slot(variable)
		to.key = &slot
	} else if !l.ImportsUnsafe {
		to.place = l.placeOf(variable)
	}
	return to
}

func (l *lowering) typedTarget(t types.Type, site Site) target {
	return target{site: site, shape: l.shape(t), holdsPlaces: l.HoldsPlaces(t), isSubject: l.MayHoldSubject(t)}
}

// target also evaluates the operands of an index or a field.
func (l *lowering) target(e ast.Expr) target {
	if e == nil {
		return target{}
	}
	e = ast.Unparen(e)
	if name, ok := e.(*ast.Ident); ok && name.Name == "_" {
		return target{site: l.site(e)}
	} else if ok && l.Variable(name) != nil {
		to := l.variableTarget(l.Variable(name), l.site(name))
		to.written, to.isNew = name, l.Defs[name] != nil
		to.hidesVariable, to.unplaced = gosource.HidesVariable(l.Variable(name)), l.unplaced(e)
		return to
	}
	to := l.typedTarget(l.TypeOf(e), l.site(e))
	to.written = e
	if !l.MayMove(e, l.routine) {
		to.place = l.place(e, l.pinnedIndex)
	}
	if to.place == nil {
		l.operands(e)
		to.unplaced = l.unplaced(e)
	}
	return to
}

func (l *lowering) write(to target, value Expression) {
	value = l.watchStore(to.written, value)
	switch {
	case to.slot != nil:
		l.set(*to.slot, value)
	case to.place != nil:
		l.emit(StatementStore{*to.place, value})
	case to.unplaced != nil && to.unplaced.WrittenAs != nil:
		l.emit(StatementOutput{Output{Label: "stored in " + to.site.Text, Value: value, Target: &to.site.Text, WrittenAs: to.unplaced.WrittenAs}})
		l.runUnseen()
	default:
		l.emit(StatementOutput{Output{Label: "stored in " + to.site.Text, Value: value, Target: &to.site.Text}})
		l.emit(StatementDisturb{})
	}
}

func (l *lowering) read(from target, isUnordered bool) Expression {
	switch {
	case from.slot != nil:
		return l.expression(from.site, from.shape, FormLocal{*from.slot})
	case from.place != nil:
		return l.expression(from.site, from.shape, FormLoad{Load{*from.place, l.asWritten(from), isUnordered}})
	default:
		return l.expression(from.site, from.shape, FormOutside{Outside{from.site.Text, Written{Text: from.site.Text}, noEffects, from.unplaced, nil}})
	}
}

func (l *lowering) asWritten(to target) string {
	if to.written == nil {
		return to.site.Text
	}
	return l.Text(to.written)
}

// A given is what has been evaluated for a target. Nothing is known of one that's empty.
type given struct {
	scalar *Expression // For an integer, a bool or a key.
	fresh  *Fresh      // For a literal or a new zero.
	isCopy bool        // It's a struct or an array that may hold a copy of a stored word.
}

// writeAll gives each target its value. A scalar one whose value isn't known gets an input from
// source. The other targets come last, since one may be a pointer that a scalar is reached through.
func (l *lowering) writeAll(targets []target, values []given, source Written) {
	for i, to := range targets {
		switch value := values[i].scalar; {
		case to.key != nil && value != nil:
			l.set(*to.key, *value)
		case to.key != nil:
			l.changeKey(to)
		case to.shape == "":
		case value != nil:
			l.write(to, *value)
		default:
			l.write(to, l.outside(to.inputSite(source.Text, i), to.shape, source, noEffects))
		}
	}
	for i, to := range targets {
		l.change(to)
		l.leaveWords(to, values[i])
	}
	for _, value := range values {
		if value.fresh != nil {
			l.emit(StatementBegin{*value.fresh})
		}
	}
}

// leaveWords forgets the words that were reached through a target, now that it has another value.
func (l *lowering) leaveWords(to target, value given) {
	switch {
	case !to.holdsPlaces:
	case value.fresh != nil && value.fresh.IsDeclared: // Beginning a new variable does that.
	case to.place != nil && len(to.place.Steps) == 0 && !value.isCopy:
		l.emit(StatementReassign{*to.place})
	case to.written != nil && l.IsWordMap(l.TypeOf(to.written)):
		l.runUnseen(to.written) // Only the words in that map are left behind.
	default:
		l.emit(StatementDisturb{})
	}
}

// change is for any target that has been given a value.
func (l *lowering) change(to target) {
	if !to.isSubject {
		return
	}
	if to.variable != nil {
		l.emit(StatementChange{SubjectVariable{*l.placeOf(to.variable)}})
	} else if field, ok := to.written.(*ast.SelectorExpr); ok && l.Selections[field] != nil {
		l.emit(StatementChange{SubjectField{field.Sel.Name}})
	} else {
		l.emit(StatementChange{SubjectUnnamed{}})
	}
}

// changeKey gives a key a value that isn't known.
func (l *lowering) changeKey(to target) {
	l.set(*to.key, l.outside(to.site, keyShape, Written{Text: to.site.Text}, noEffects))
}

// declare gives a new variable its zero value.
func (l *lowering) declare(variable *types.Var) {
	l.giveZero(l.variableTarget(variable, l.siteAt(variable.Pos(), variable.Name())))
}

// giveZero is for a target that's being declared.
func (l *lowering) giveZero(to target) {
	l.change(to)
	if to.shape != "" {
		l.write(to, l.number(to.site, to.shape, 0))
	} else if to.key != nil {
		l.changeKey(to)
	} else if to.place != nil {
		l.emit(StatementBegin{newFresh(*to.place, true)})
	}
}

// assign evaluates every value before it changes any target.
func (l *lowering) assign(targets []target, sources []ast.Expr) {
	switch {
	case len(sources) < len(targets):
		l.assignResults(targets, sources[0])
	case len(targets) == 1 && l.declaresZero(targets[0], sources[0]):
		l.effects(sources[0])
		l.giveZero(targets[0])
	default:
		l.assignEach(targets, sources)
	}
}

// declaresZero reports whether an assignment such as `d := &Dev{}` does no more than `var d Dev`. It
// isn't taken as any other literal, since the new variable has no second name to link, and since its
// zeros stay known in a layout too. See watchFresh.
func (l *lowering) declaresZero(to target, source ast.Expr) bool {
	return to.isNew && to.shape == "" && to.place != nil && l.IsNewZero(source)
}

// assignResults is for one source that gives several values, as a call or `m[k]` does.
func (l *lowering) assignResults(targets []target, written ast.Expr) {
	source, values := ast.Unparen(written), make([]given, len(targets))
	for i, result := range l.results(source) {
		if result != nil {
			l.nameResult(*result, targets[i].inputSite(l.Text(source), i).Text)
			values[i].scalar = result
		}
	}
	l.link(targets, []ast.Expr{written})
	l.writeAll(targets, values, l.written(source))
}

// results evaluates such a source, and returns those of its values that are followed.
func (l *lowering) results(source ast.Expr) []*Expression {
	if element := l.LookedUp(source); element != nil {
		load := Load{*l.place(source, l.index), l.Text(source), l.IsUnordered(source)}
		return []*Expression{pointerTo(l.pin(l.expression(l.site(source), l.shape(element), FormLoad{load})))}
	}
	results := l.callInPlace(source)
	if results == nil {
		l.operands(source)
	}
	return results
}

// assignEach is for targets that each have a source.
func (l *lowering) assignEach(targets []target, sources []ast.Expr) {
	values := make([]given, len(targets))
	for i, to := range targets {
		switch source := sources[i]; {
		case to.shape != "":
			value := l.valueFor(to, source)
			if len(targets) > 1 {
				value = l.pin(value)
			}
			values[i].scalar = &value
		case to.key != nil:
			l.effects(source)
			values[i].scalar = pointerTo(l.pin(l.key(source)))
		case l.canBegin(targets, i) && l.IsFresh(source, l.TypeOf(to.written)):
			values[i].fresh = l.fresh(to, source)
		case to.site.Text == "_":
			l.effects(source)
		default:
			l.handOver("stored in "+to.site.Text, source)
			values[i].isCopy = l.CopiesPlaces(source)
		}
	}
	l.link(targets, sources)
	l.writeAll(targets, values, Written{})
}

// canBegin reports whether a target's place is sure to hold what it's given, once all are assigned.
func (l *lowering) canBegin(targets []target, i int) bool {
	to := targets[i]
	if to.place == nil || to.written == nil {
		return false
	}
	if len(targets) == 1 {
		return !l.MayRedirect(to.written)
	}
	for j, other := range targets {
		if j != i && other.site.Text != "_" && (other.variable == nil || other.variable == to.variable) {
			return false
		}
	}
	return to.variable != nil
}

// newFresh says that all that's reached from the place is zero.
func newFresh(place Place, isDeclared bool) Fresh {
	return Fresh{Place: place, IsDeclared: isDeclared, Unknown: UnknownFields{}}
}

// fresh evaluates a literal or a new zero that's assigned.
func (l *lowering) fresh(to target, source ast.Expr) *Fresh {
	fresh := newFresh(*to.place, to.isNew)
	if _, isPointee := to.written.(*ast.StarExpr); isPointee && gosource.IsAggregate(l.TypeOf(to.written)) {
		if last := len(fresh.Place.Steps) - 1; last >= 0 && fresh.Place.Steps[last] == (StepPointee{}) {
			fresh.Place.Steps = fresh.Place.Steps[:last] // The fields of *p are p's.
		}
	}
	l.watchFresh(&fresh)
	l.fill(&fresh, nil, source)
	return &fresh
}

// fill is for a value that's fresh, and lies at the end of these steps.
func (l *lowering) fill(fresh *Fresh, steps []Step, source ast.Expr) {
	literal, parts := l.Literal(source)
	if literal == nil {
		l.effects(source)
	}
	if gosource.HasPointee(l.TypeOf(source)) {
		steps = append(slices.Clone(steps), StepPointee{})
	}
	for i, part := range parts {
		label, value := l.element(literal, i)
		inner := append(slices.Clone(steps), l.stepTo(part))
		if shape := l.shape(part.Type); shape != "" {
			element := l.watchElement(literal, value, l.scalarAs(value, shape))
			l.emit(StatementOutput{Output{Label: label, Value: element, IsElement: true}})
			fresh.Elements = append(fresh.Elements, Element{inner, element.Form})
		} else if l.IsFresh(value, part.Type) {
			l.fill(fresh, inner, value)
		} else {
			l.handOver(label, value)
			if l.HoldsPlaces(part.Type) && !l.Types[value].IsNil() {
				fresh.Unknown = alsoUnknown(fresh.Unknown, inner)
			}
		}
	}
}

// alsoUnknown adds what lies at the end of these steps. It goes by the last field on the way, so with
// no field nothing is known.
func alsoUnknown(unknown Unknown, steps []Step) Unknown {
	fields, hasFields := unknown.(UnknownFields)
	for _, step := range slices.Backward(steps) {
		if field, ok := step.(StepField); ok && hasFields {
			if !slices.Contains(fields.Value, field.Value) {
				fields.Value = append(fields.Value, field.Value)
			}
			return fields
		}
	}
	return UnknownEverything{}
}

func (l *lowering) stepTo(part gosource.Part) Step {
	switch {
	case part.Field != "":
		return StepField{part.Field}
	case part.Key != nil:
		return StepEntry{l.index(part.Key), gosource.IsString(l.TypeOf(part.Key))}
	}
	return StepPosition{part.Index}
}

// link says where the targets that aren't integers or bools are about to lead. One source may be
// for all of them.
func (l *lowering) link(targets []target, sources []ast.Expr) {
	var links []Link
	for i, to := range targets {
		if to.place == nil || to.written == nil || !l.MayLead(l.TypeOf(to.written)) {
			continue
		}
		link := Link{Pointer: *to.place}
		for _, lead := range l.Leads(to.written, sources[min(i, len(sources)-1)]) {
			reduced := Lead{Place: *l.place(lead.Path, l.index), IsAddress: lead.IsAddress}
			if lead.IsGuess {
				reduced.Fields = &lead.Fields
			}
			link.Leads = append(link.Leads, reduced)
		}
		if !gosource.IsAggregate(l.TypeOf(to.written)) {
			links = append(links, link)
		} else if link.Leads != nil {
			link.Leads = append(link.Leads, Lead{Place: *to.place}) // Its own words stay where they are.
			links = append(links, link)
		}
	}
	if links != nil {
		l.emit(StatementLink{links})
	}
}

func (l *lowering) valueFor(to target, source ast.Expr) Expression {
	value := l.scalarAs(source, to.shape)
	switch form := l.forms[value.Form].(type) {
	case FormBinary:
		form.Value.IsUpdate = form.Value.Left.Site.Text == to.site.Text
		l.forms[value.Form] = form
	case FormOutside:
		form.Value.Name = to.inputName(form.Value.Name)
		l.forms[value.Form] = form
	case FormAfter:
		l.nameResult(form.Expression, to.inputName(value.Site.Text))
	}
	return value
}

// nameResult says what a setter's result is called if it has to be taken as an input.
func (l *lowering) nameResult(result Expression, name string) {
	if local := &l.locals[l.forms[result.Form].(FormLocal).Value]; local.Extreme == nil {
		local.Name = name
	}
}

// modify reduces `e op= operand`, or `e++` and `e--` if there's no operand.
func (l *lowering) modify(site Site, e ast.Expr, op token.Token, operand ast.Expr) {
	to := l.target(e)
	if to.shape == "" {
		l.requireNoBits(e, l.TypeOf(e))
		l.effects(operand)
		l.change(to)
		if to.key != nil {
			l.changeKey(to)
		}
		return
	}
	right := l.number(site, to.shape, 1)
	if operand != nil {
		right = l.rightSide(op, operand, to.shape)
	}
	binary := Binary{operators[op], l.watchRead(e, l.read(to, l.IsUnordered(e))), right, operand != nil}
	l.write(to, l.expression(site, to.shape, FormBinary{binary}))
}

// Statements

func (l *lowering) statements(list []ast.Stmt) {
	for _, s := range list {
		l.statement(s)
	}
}

func (l *lowering) statement(s ast.Stmt) {
	switch s := s.(type) {
	case nil, *ast.EmptyStmt:
	case *ast.BlockStmt:
		l.statements(s.List)
	case *ast.DeclStmt:
		for _, spec := range s.Decl.(*ast.GenDecl).Specs {
			if spec, ok := spec.(*ast.ValueSpec); ok && s.Decl.(*ast.GenDecl).Tok == token.VAR {
				l.variables(spec)
			}
		}
	case *ast.AssignStmt:
		l.assignment(s)
	case *ast.IncDecStmt:
		op := map[token.Token]token.Token{token.INC: token.ADD, token.DEC: token.SUB}[s.Tok]
		l.modify(l.site(s), s.X, op, nil)
	case *ast.ExprStmt:
		l.effects(s.X)
		if l.Builtin(s.X) == "panic" {
			l.emit(StatementPanic{})
		}
	case *ast.SendStmt:
		l.effects(s.Chan)
		l.handOver("value sent on "+l.Text(s.Chan), s.Value)
		l.emit(StatementDisturb{})
	case *ast.GoStmt:
		l.call(s.Call)
	case *ast.DeferStmt:
		l.call(s.Call)
	case *ast.ReturnStmt:
		l.returnStatement(s)
	case *ast.IfStmt:
		l.statement(s.Init)
		l.branch(l.condition(s.Cond), func() { l.statement(s.Body) }, func() { l.statement(s.Else) })
	case *ast.SwitchStmt:
		l.breakable(s, func() { l.switchStatement(s) })
	case *ast.ForStmt:
		l.breakable(s, func() { l.forStatement(s) })
	case *ast.RangeStmt:
		l.breakable(s, func() { l.rangeStatement(s) })
	case *ast.LabeledStmt:
		if l.IsGotoTarget(s.Label) {
			l.emit(StatementLanding{int(s.Label.Pos())})
		}
		l.statement(s.Stmt)
	case *ast.TypeSwitchStmt:
		l.breakable(s, func() { l.typeSwitch(s) })
	case *ast.SelectStmt:
		l.breakable(s, func() { l.selectStatement(s) })
	case *ast.BranchStmt:
		l.jump(s)
	default:
		l.refuse(s, "isn't supported")
	}
}

func (l *lowering) variables(spec *ast.ValueSpec) {
	var targets []target
	for _, name := range spec.Names {
		if len(spec.Values) == 0 {
			l.declare(l.Variable(name))
		} else {
			targets = append(targets, l.target(name))
		}
	}
	l.assign(targets, spec.Values)
}

func (l *lowering) assignment(s *ast.AssignStmt) {
	if s.Tok != token.ASSIGN && s.Tok != token.DEFINE {
		op := s.Tok - token.ADD_ASSIGN + token.ADD // go/token lists both kinds in the same order.
		l.modify(l.siteAt(s.TokPos, l.Text(s)), s.Lhs[0], op, s.Rhs[0])
		return
	}
	var targets []target
	for _, e := range s.Lhs {
		targets = append(targets, l.target(e))
	}
	l.assign(targets, s.Rhs)
}

func (l *lowering) returnStatement(s *ast.ReturnStmt) {
	var targets []target
	for i, result := range l.routine.Results {
		text := cmp.Or(result.Name(), l.routine.ResultLabel(i))
		if len(s.Results) == len(l.routine.Results) {
			text = l.Text(s.Results[i])
		}
		targets = append(targets, l.variableTarget(result, l.siteAt(s.Pos(), text)))
	}
	if len(s.Results) > 0 {
		l.assign(targets, s.Results)
	}
	l.beforeReturn()
	for i, result := range targets {
		if result.shape != "" {
			l.emit(StatementOutput{Output{Label: l.routine.ResultLabel(i), Value: l.read(result, false), IsResult: true}})
		}
	}
	l.emit(StatementFinish{})
}

// beforeReturn runs the rest of any iterators, and the deferred calls.
func (l *lowering) beforeReturn() {
	for _, around := range l.scopes {
		l.leaveIterator(around)
	}
	if l.routine.HasDefer {
		l.runUnseen(l.deferred...)
	}
}

// Control flow

// A scope is a statement that can be left by break.
type scope struct {
	statement ast.Stmt
	end       int // The label of the block around it.
	next      int // The label of the block around its body, or 0 if it isn't a loop.
}

func (l *lowering) newLabel() int {
	l.labels++
	return l.labels
}

func (l *lowering) breakable(s ast.Stmt, build func()) {
	end := l.newLabel()
	l.scopes = append(l.scopes, scope{statement: s, end: end})
	l.emit(StatementBlock{end, l.capture(build)})
	l.scopes = l.scopes[:len(l.scopes)-1]
}

func (l *lowering) jump(s *ast.BranchStmt) {
	if s.Tok == token.GOTO {
		l.hasGoto = true
		l.emit(StatementJump{int(l.Uses[s.Label].Pos()), l.site(s)})
		return
	}
	for _, around := range slices.Backward(l.scopes) {
		isNamed := s.Label == nil || around.statement == l.Labeled(s.Label)
		if isNamed && s.Tok == token.CONTINUE && around.next != 0 {
			l.emit(StatementLeave{around.next})
			return
		}
		if s.Tok != token.FALLTHROUGH {
			l.leaveIterator(around)
		}
		if isNamed && s.Tok == token.BREAK {
			l.emit(StatementLeave{around.end})
			return
		}
	}
}

// leaveIterator is for what may be a loop over a function, which runs on after the loop is left.
func (l *lowering) leaveIterator(around scope) {
	if loop, ok := around.statement.(*ast.RangeStmt); ok && gosource.MayBeFunction(l.TypeOf(loop.X)) {
		l.runUnseen(loop.X)
	}
}

// repeat emits the loop of the innermost scope. Its condition may return nil.
func (l *lowering) repeat(condition func() *Expression, body, post func()) {
	next := l.newLabel()
	l.scopes[len(l.scopes)-1].next = next
	first := len(l.assigned)
	loop := Loop{
		Condition: condition(),
		Body:      l.capture(func() { l.emit(StatementBlock{next, l.capture(body)}) }),
		Post:      l.capture(post),
	}
	loop.Assigned = slices.Compact(slices.Sorted(slices.Values(l.assigned[first:])))
	l.emit(StatementRepeat{loop})
}

func (l *lowering) forStatement(s *ast.ForStmt) {
	l.statement(s.Init)
	condition := func() *Expression {
		if s.Cond == nil {
			return nil
		}
		reduced := l.condition(s.Cond)
		return &reduced
	}
	l.repeat(condition, func() { l.statement(s.Body) }, func() { l.statement(s.Post) })
}

// rangeStatement counts the passes over an integer or an array. Of any other range, nothing is known.
func (l *lowering) rangeStatement(s *ast.RangeStmt) {
	site := l.siteAt(s.Range, "range "+l.Text(s.X))
	var limit Expression
	if l.isScalar(l.TypeOf(s.X)) {
		limit = l.pin(l.scalar(s.X))
	} else if length, ok := gosource.ArrayLength(l.TypeOf(s.X)); ok {
		l.effects(s.X)
		limit = l.number(site, l.shape(types.Typ[types.Int]), uint64(length))
	} else {
		l.effects(s.X)
		more := l.outside(site, ShapeBool, l.written(s.X), noEffects)
		l.repeat(func() *Expression { return &more }, func() { l.rangeBody(s, nil) }, func() {})
		return
	}

	count := l.pin(l.number(site, limit.Shape, 0))
	more := l.expression(site, ShapeBool, FormCompare{Comparison{RelationLess, count, limit, false}})
	step := Binary{Operator: OperatorAdd{}, Left: count, Right: l.number(site, limit.Shape, 1)}
	l.repeat(func() *Expression { return &more }, func() { l.rangeBody(s, &count) }, func() {
		l.set(l.forms[count.Form].(FormLocal).Value, l.expression(site, limit.Shape, FormBinary{step}))
	})
}

func (l *lowering) rangeBody(s *ast.RangeStmt, count *Expression) {
	key, value := l.target(s.Key), l.target(s.Value)
	values := []given{{scalar: count}, {}}
	if count != nil && value.shape != "" && gosource.IsPlainPath(s.X) {
		if place := l.place(s.X, l.index); place != nil {
			// The elements come from a copy of the array, which was made before the loop.
			place.Steps = append(place.Steps, StepElement{*count})
			site := value.inputSite(l.Text(s.X), 1)
			values[1].scalar = pointerTo(l.expression(site, value.shape, FormLoad{Load{*place, site.Text, true}}))
		}
	}
	l.link([]target{key, value}, []ast.Expr{s.X})
	l.writeAll([]target{key, value}, values, l.written(s.X))
	l.statement(s.Body)
}

func (l *lowering) hasScalarCases(s *ast.SwitchStmt) bool {
	for _, clause := range gosource.Clauses(s) {
		if slices.ContainsFunc(clause.Values, func(e ast.Expr) bool { return types.IsInterface(l.TypeOf(e)) }) {
			return false
		}
	}
	return l.isScalar(l.TypeOf(s.Tag))
}

// switchStatement makes a chain of branches, with the default last wherever it's written.
func (l *lowering) switchStatement(s *ast.SwitchStmt) {
	l.statement(s.Init)
	matches := l.condition
	if s.Tag != nil && !l.hasScalarCases(s) {
		l.effects(s.Tag)
		matches = func(e ast.Expr) Expression {
			site := l.siteAt(e.Pos(), l.Text(s.Tag)+" == "+l.Text(e))
			return l.outside(site, ShapeBool, l.written(e), l.capture(func() { l.effects(e) }))
		}
	} else if s.Tag != nil {
		tag := l.pin(l.scalar(s.Tag))
		matches = func(e ast.Expr) Expression {
			site := l.siteAt(e.Pos(), tag.Site.Text+" == "+l.Text(e))
			return l.expression(site, ShapeBool, FormCompare{Comparison{RelationEqual, tag, l.scalarAs(e, tag.Shape), true}})
		}
	}

	var chain func(clauses []gosource.Clause)
	chain = func(clauses []gosource.Clause) {
		if len(clauses) == 0 {
			return
		}
		clause := clauses[0]
		if len(clause.Values) == 0 {
			l.statements(clause.Body)
			return
		}
		levels := operandDepth * (len(clause.Values) - 1) // They're joined by `||`.
		l.descend(levels)
		condition := matches(clause.Values[0])
		for _, e := range clause.Values[1:] {
			next := matches(e)
			site := l.siteAt(e.Pos(), gosource.Shorten([]byte(condition.Site.Text+" || "+next.Site.Text)))
			condition = l.expression(site, ShapeBool, FormLogical{Logical{false, condition, next}})
		}
		l.ascend(levels)
		l.branch(condition, func() { l.statements(clause.Body) }, func() { chain(clauses[1:]) })
	}
	chain(gosource.Clauses(s))
}

func (l *lowering) typeSwitch(s *ast.TypeSwitchStmt) {
	l.statement(s.Init)
	switch guard := s.Assign.(type) {
	case *ast.AssignStmt:
		l.effects(guard.Rhs[0].(*ast.TypeAssertExpr).X)
	case *ast.ExprStmt:
		l.effects(guard.X.(*ast.TypeAssertExpr).X)
	}
	isDefault := func(clause ast.Stmt) bool { return clause.(*ast.CaseClause).List == nil }
	l.anyClause(s.Body.List, slices.ContainsFunc(s.Body.List, isDefault))
}

// selectStatement follows Go in evaluating the operands of all the clauses before it takes one. If
// none of them can change anything, each is left to its own clause.
func (l *lowering) selectStatement(s *ast.SelectStmt) {
	operands := gosource.SelectOperands(s)
	if slices.ContainsFunc(operands, l.HasDisturbance) {
		for _, e := range operands {
			if l.isScalar(l.TypeOf(e)) {
				l.evaluated[e] = pointerTo(l.pin(l.scalar(e)))
			} else {
				l.effects(e)
				l.evaluated[e] = nil
			}
		}
	}
	l.anyClause(s.Body.List, true)
	if len(s.Body.List) == 0 {
		l.emit(StatementPanic{}) // It waits forever, so no run goes on from here either.
	}
	for _, e := range operands {
		delete(l.evaluated, e) // A switch that falls through may have it reduced again.
	}
}

// anyClause reduces the clauses of a select or a type switch, of which any one may run. So may none,
// unless the statement takesOne.
func (l *lowering) anyClause(clauses []ast.Stmt, takesOne bool) {
	switch {
	case len(clauses) == 0:
	case len(clauses) == 1 && takesOne:
		l.clause(clauses[0])
	default:
		_, line, _ := l.Locate(clauses[0].Pos())
		isChosen := l.outside(l.siteAt(clauses[0].Pos(), fmt.Sprint("case on line ", line)), ShapeBool, Written{}, noEffects)
		l.branch(isChosen, func() { l.clause(clauses[0]) }, func() { l.anyClause(clauses[1:], takesOne) })
	}
}

func (l *lowering) clause(clause ast.Stmt) {
	switch clause := clause.(type) {
	case *ast.CommClause:
		l.statement(clause.Comm)
		l.statements(clause.Body)
	case *ast.CaseClause:
		if variable, ok := l.Implicits[clause].(*types.Var); ok {
			to := l.variableTarget(variable, l.siteAt(clause.Pos(), variable.Name()))
			to.isNew, to.hidesVariable = true, gosource.HidesVariable(variable)
			l.writeAll([]target{to}, []given{{}}, Written{Text: variable.Name()})
		}
		l.statements(clause.Body)
	}
}

// One word's layout (--word)

// ReadWords also reduces the package once for each of these words.
func ReadWords(files []File, target Target, names []string) (WordPackage, error) {
	p, err := load(files, target)
	if err != nil {
		return WordPackage{}, err
	}
	reduced := WordPackage{Whole: reduce(p), Namings: directives(p, "bits:field"), WordNames: p.WordNames()}
	for _, name := range names {
		word, err := p.FindWord(name)
		if err != nil {
			return WordPackage{}, err
		}
		reduced.Words = append(reduced.Words, reduceFor(word, name))
	}
	return reduced, nil
}

func reduceFor(word *gosource.Word, name string) WordCode {
	l, all := &lowering{Package: word.Package}, newLowerings(word)
	code := WordCode{Site: l.siteAt(word.Declaration().Pos(), name), Shape: l.shape(word.Declaration().Type())}
	for _, routine := range word.Routines {
		if word.Writers[routine] {
			all.of(word.Package, routine)
		}
	}
	code.Unseen = l.codes(word.HiddenWrites(all.followed))
	isCalled, runs := word.Callees(all.followed), word.UnfollowedRuns(all.followed)
	for _, routine := range word.Routines {
		function := all.known[routine].function
		if word.Writers[routine] && function.Obstacle == nil {
			code.Writers = append(code.Writers, Writer{routine.Index, isCalled[routine], routine.IsExported(), l.codes(runs[routine])})
		}
		function.Site, function.Reads = l.siteAt(routine.Pos, routine.Name), Reads(word.ReadsOf(routine))
		code.Functions = append(code.Functions, function)
	}
	return code
}

func (l *lowering) codes(all []gosource.Code) (reduced []Code) {
	for _, code := range all {
		reduced = append(reduced, Code{l.siteAt(code.Pos(), l.Text(code)), code.Routine.Index})
	}
	return reduced
}

// watchRead marks the value of e, if that may be read from the word.
func (l *lowering) watchRead(e ast.Expr, value Expression) Expression {
	return l.ofWord(l.focus.Access(e), value)
}

// watchArgument is the same for the argument at index i, counting any receiver.
func (l *lowering) watchArgument(call *ast.CallExpr, i int, value Expression) Expression {
	return l.ofWord(l.focus.Passed(call, i), value)
}

// watchPointers returns the callee's parameters that may be given the word's address.
func (l *lowering) watchPointers(call *ast.CallExpr, callee *gosource.Routine) (pointers []WordPointer) {
	for i, parameter := range callee.Parameters {
		if passed := l.focus.Passed(call, i); passed.May && !l.holdsScalar(parameter) {
			pointers = append(pointers, WordPointer{int(parameter.Pos()), through(passed)})
		}
	}
	return pointers
}

// watchStore marks a value that's assigned, if its target may be the word.
func (l *lowering) watchStore(target ast.Expr, value Expression) Expression {
	return l.intoWord(target, l.focus.Access(target), value)
}

// watchElement marks the value of a literal's element, if that's the word.
func (l *lowering) watchElement(literal *ast.CompositeLit, element ast.Expr, value Expression) Expression {
	return l.intoWord(literal, gosource.Access{May: element == l.focus.ValueIn(literal)}, value)
}

// watchLooseElement is for a literal that begins no place. It evaluates the element if that's the
// word, and reports whether it did.
func (l *lowering) watchLooseElement(literal *ast.CompositeLit, element ast.Expr) bool {
	if element != l.focus.ValueIn(literal) {
		return false
	}
	value := l.scalarAs(element, l.shape(l.focus.Declaration().Type()))
	l.emit(StatementDiscard{l.watchElement(literal, element, value)})
	return true
}

// The ones in `reg |= 1` are only a field if reg's other bits aren't known, so for a layout those of
// the word stay unknown after a literal, and so do those of all other memory.
func (l *lowering) watchFresh(fresh *Fresh) {
	if word := l.focus.Declaration(); word != nil {
		fresh.IsDeclared, fresh.Unknown = false, UnknownFields{[]string{word.Name()}}
	}
}

func (l *lowering) watchPacker(e ast.Expr) *Site { return l.optionalSite(l.focus.Packer(e)) }

func (l *lowering) watchPackerOf(variable *types.Var) *Site {
	return l.optionalSite(l.focus.PackerOf(variable))
}

// ofWord marks a value that may be read from the word.
func (l *lowering) ofWord(access gosource.Access, value Expression) Expression {
	if !access.May {
		return value
	}
	return l.expression(value.Site, value.Shape, FormOfWord{Access{value, through(access)}})
}

// intoWord marks a value that may be stored in the word, by this target or literal.
func (l *lowering) intoWord(store ast.Expr, access gosource.Access, value Expression) Expression {
	if !access.May {
		return value
	}
	l.followed = append(l.followed, store)
	return l.expression(value.Site, value.Shape, FormIntoWord{Access{value, through(access)}})
}

func through(access gosource.Access) *int {
	if access.Through == nil {
		return nil
	}
	root := int(access.Through.Pos())
	return &root
}

func (l *lowering) optionalSite(node ast.Node) *Site {
	if node == nil {
		return nil
	}
	site := l.site(node)
	return &site
}
