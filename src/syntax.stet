// Go source, as syntax.go reduces it after go/parser and go/types have read it. Only integers and
// bools are left, and every expression has its exact type.
import glue
import ./bits/comparison { Relation }
import ./bits/operators { Direction, Division, Gate }
import ./bits/value { Shape }
import ./memory/memory { Unknown }

pub data File { name: Text, contents: List<u8> }

// A piece of the source. `file` is a position in the list of files, and a long text is cut short.
pub data Site { file: Size, line: Size, column: Size, text: Text }

pub fn Site.locate(self, file_names: [Text]) -> Text { "{file_names[@file]}:{@line}:{@column}" }

// What goes wrong inside a helper is reported at its call, since the arguments are the cause.
pub fn blame(calls: [Site], site: Site) -> Site {
  call = calls.first() else return site
  Site { ..call, text: "{call.text}, which runs {site.text}" }
}

// A variable's position in its function's `locals`.
pub type Slot = Size

pub data Local {
  name: Text,
  shape: Shape,
  // If it holds a min or a max, how it compares with the rest. It's then best described by its
  // name, and not by its branches.
  extreme: Relation?,
  is_set_once: Bool,  // Only its declaration gives it a value.
}

// Positions in a function's `bodies` and `forms`. Code can nest deeper than a value that crosses
// from Go may, so its parts refer to each other by number.
pub type Body = Size
pub type FormIndex = Size

pub data Function {
  site: Site,  // Its text is the function's name.
  locals: List<Local>,
  parameters: List<Slot>,
  results: List<Slot>,
  changed_names: List<Text>,   // The variables and fields that it or its calls may change.
  replaced_names: List<Text>,  // The structs and arrays that it assigns whole.
  own_names: List<Text>,       // Those of its variables.
  declared_names: List<Text>,  // Those that its body declares.
  has_defer: Bool,
  has_goto: Bool,
  reads: Reads,  // For where it isn't followed.
  body: Body,
  bodies: List<List<Statement>>,
  forms: List<Form>,
  obstacle: Site?,  // Where the function can't be traced, with the reason as its text.
  // A call that isn't followed and may change a word that's being packed, so that the trace is
  // incomplete.
  unfollowed: Site?,
  dependences: List<Dependence>,
}

// A call that gives an integer from a function that isn't traced, or may run code which uses one.
pub data Dependence {
  site: Site,
  uses: List<List<Text>>,  // For each such integer, the names that its width may be declared by.
  runs: List<Size>,        // The functions that have dependences themselves.
}

// What code that isn't followed may read. That's all that's reached through these variables and
// fields, and whatever the functions that it runs may read.
pub data Reads { variables: List<Size>, fields: List<Text>, runs: List<Size> }

pub data Expression { site: Site, shape: Shape, form: FormIndex }

pub type Form =
  | constant(u64)
  | string(Text)  // A number that stands for this key of a map, which is in quotes.
  | local(Slot)
  | load(Load)
  | outside(Outside)
  | after(Body, Expression)
  | convert(Expression)
  | invert(Expression)
  | binary(Binary)
  | compare(Comparison)
  | logical(Logical)
  // Only a `WordCode` has these, for a value that's read from its word and one that's stored there.
  | of_word(Access)
  | into_word(Access)

// If it's `through` a parameter, by its root, it's only the word in calls where that points to it.
pub data Access { value: Expression, through: Size? }

// A variable that isn't one of the locals, or something that's reached from one. The variable
// `is_own` if the function declares it.
pub data Place { root: Size, name: Text, is_own: Bool, steps: List<Step>, packer: Packer }

// In a `WordCode`, code that isn't followed and that may have packed what's taken as an input.
pub type Packer = Site?

pub type Step =
  | field(Text)
  | embedded(Text)  // A field that labels leave out.
  | element(Expression)
  | position(Size)  // An element of a literal's.
  | entry(key: Expression, is_string: Bool)  // A map's element.
  | written_entry(Written)  // One whose key isn't followed. Only `written_as` has these.
  | pointee

// It's unordered if the value may come from another time, before or after a change to the place.
pub data Load { place: Place, as_written: Text, is_unordered: Bool }

// A value that isn't followed back any further, such as a call's result, and so is an input. The
// effects are whatever has to run to get it.
pub data Outside {
  name: Text,
  written: Written,
  effects: Body,
  unplaced: Unplaced?,
  formula: Formula?,
}

// Work such as `len(b)` or `table[i]`, which gives the same again for the same subject and
// operands. Those that aren't constants are the values in its effects.
pub data Formula { work: Text, subject: Place?, is_slice: Bool }

// The code that gives a value, and the locals that it mentions.
pub data Written { text: Text, locals: List<Slot>, packer: Packer }

// The variable and the fields that lead to some memory.
pub type Names = List<Text>

// Whether the function may assign to the memory that has these names.
pub fn Function.changes(self, names: Names) -> Bool {
  (names.last() is some(last) and @changed_names.has(last))
    or names.any(name => @replaced_names.has(name))
}

// Whether nothing on the way to it is assigned or declared.
pub fn Function.leaves_alone(self, names: Names) -> Bool {
  not @declared_names.has(names[0]) and not names.any(name => @changed_names.has(name))
}

// Memory whose bits aren't remembered. Its fields still are, if it's written as a place.
pub data Unplaced { names: Names, is_unordered: Bool, written_as: Place? }

pub type Operator = gate(Gate) | shift(Direction) | add | subtract | multiply | divide(Division)

// It's an update if the result is assigned to its own left side, as in `w |= x` or `w = w | x`.
pub data Binary { operator: Operator, left: Expression, right: Expression, is_update: Bool }

// It isn't written if it only stands for something else, such as the end of a range.
pub data Comparison { relation: Relation, left: Expression, right: Expression, is_written: Bool }

pub data Logical { is_and: Bool, left: Expression, right: Expression }

// Names a block or a landing within its function.
pub type Label = Size

pub type Statement =
  | set(Slot, Expression)
  | store(Place, Expression)
  | begin(Fresh)
  | reassign(Place)  // This root, which isn't an integer or a bool, has a new value.
  | change(Subject)  // So has this, which a `Formula` may depend on.
  | link(List<Link>)
  | disturb            // Any memory may have been read or changed.
  | run_unseen(Reads)  // Any memory may have been changed, but only this was read.
  | call(Call)
  | discard(Expression)
  | output(Output)
  | branch(Branch)
  | block(Label, Body)
  | leave(Label)  // Goes to the end of that block.
  | repeat(Loop)
  | jump(Label, Site)  // A goto.
  | landing(Label)
  | finish
  | panic

// All that's reached from the place is now zero, but for these elements and what's unknown.
pub data Fresh {
  place: Place,
  is_declared: Bool,  // It's a new variable. Otherwise, all memory has just been forgotten.
  elements: List<Element>,
  unknown: Unknown,
}

// Its value is that of an earlier `Output`.
pub data Element { steps: List<Step>, value: FormIndex }

pub type Subject = variable(Place) | field(Text) | unnamed

// A call that's traced in place. It has only the integers and bools among the arguments and
// results.
pub data Call {
  site: Site,
  function: Size,    // A position in the package's list.
  is_setter: Bool,   // Otherwise it changes no memory.
  is_packing: Bool,  // The caller isn't fully traced without following it.
  rewrites: Bool,    // It may replace a field in a word that it's given and returns.
  reads: Reads,      // For a setter that can't be followed after all.
  arguments: List<Expression>,
  results: List<Slot>,
  references: List<Reference>,
  loans: List<Loan>,
  others: List<Text>,  // How the arguments that are none of those are written.
  word_pointers: List<WordPointer>,
}

// A parameter, by its root, that's given the address of a `WordCode`'s word. See `Access`.
pub data WordPointer { parameter: Size, through: Size? }

// A parameter, by its root, that points to one of the caller's locals.
pub data Loan { parameter: Size, slot: Slot }

// The place of the caller's that a pointer, slice, struct or array parameter stands for.
pub data Reference {
  parameter: Size,  // Its root.
  place: Place,
  offset: Expression?,  // For a slice of the place.
  is_part: Bool,        // It may end before the place does.
  is_address: Bool,     // It points to the place. Otherwise it has the place's value.
  is_fixed: Bool,       // No change to memory can make it another place.
  is_unordered: Bool,
}

// A pointer, a slice or a map that's assigned, or a struct that holds one. With no leads, it gets
// new memory.
pub data Link { pointer: Place, leads: List<Lead> }

pub data Lead {
  place: Place,
  is_address: Bool,  // It points to the place. Otherwise it leads where the place does.
  // If it has these, it may lead to anything that's reached from the place, which is these fields.
  fields: List<Text>?,
}

pub data Loop {
  condition: Expression?,
  body: Body,
  post: Body,
  assigned: List<Slot>,  // Every variable that a pass may set.
}

pub data Branch { condition: Expression, if_true: Body, if_false: Body }

// A value that leaves the function. It has a target if it's assigned to something that isn't a
// Place, such as a field of a call's result.
pub data Output {
  label: Text,
  value: Expression,
  is_result: Bool,
  is_argument: Bool,  // Or it's part of one.
  is_element: Bool,   // A `Fresh` will have it.
  target: Text?,
  written_as: Place?,  // As for `Unplaced`.
}

// It starts at `start_column` in its first line, and ends before `end_column` in its last.
pub data Lines { file: Size, first: Size, last: Size, start_column: Size, end_column: Size }

pub fn Lines.contain(self, site: Site) -> Bool {
  @file == site.file and @first <= site.line <= @last
}

// The same, but without the other code that's on those lines.
pub fn Lines.enclose(self, site: Site) -> Bool {
  place = (site.line, site.column)
  @file == site.file and (@first, @start_column) <= place < (@last, @end_column)
}

// A `//bits:width` or `//bits:field` comment. The site's text is what follows that word, and the
// scope is the function that the comment is above or inside.
pub data Directive { site: Site, scope: Lines? }

pub data Package { functions: List<Function>, directives: List<Directive> }

// The package's code, reduced again to show where it reads and stores one word.
pub data WordCode {
  site: Site,  // Where the word is declared. Its text is the word's name.
  shape: Shape,
  functions: List<Function>,  // Those that no writer runs have nothing but their sites.
  writers: List<Writer>,
  unseen: List<Code>,  // What may write the word without showing in a trace.
}

pub data Code { site: Site, function: Size }

// A function that's traced, and that may store the word, itself or by its calls.
pub data Writer {
  function: Size,
  is_called: Bool,  // A call of it is followed, in a function that's traced.
  is_exported: Bool,
  unfollowed_runs: List<Code>,
}

pub data WordPackage {
  whole: Package,
  words: List<WordCode>,
  namings: List<Directive>,
  word_names: List<Text>,  // Of all that could have been asked for.
}

pub data Target {
  arch: Text = "amd64",  // A GOARCH, which sets the width of `int`.
  // The GOROOT, which has the standard library's source. Without it, none is loaded.
  root: Text = "",
}

pub port Go {
  // Reads the files of one package.
  read(files: [File], target: Target) readonly -> Package fails glue.LibraryError

  // Also fails if a name isn't that of a word, as `reg` and `Dev.status` may be.
  read_words(files: [File], target: Target, names: [Text]) readonly -> WordPackage
    fails glue.LibraryError
}
