// Gives an id to everything that an app defines, and checks the names that refer to those things.
import ./app { App, ClassId, FieldId, GlobalId, MethodId, RoutineId }
import ./source { Mistake }
import ./syntax { Function, Interface, Name, Program, Signature }

// The method that `new` calls, if the class has it.
pub const constructor = "init"

// The position of an entry in one of these collections is its id.
pub type Names {
  globals: Set<Text> = Set(),
  fields: Set<Text> = Set(),
  functions: Map<Text, ParameterCount> = Map(),
  methods: Map<Text, Set<ParameterCount>> = Map(),
  interfaces: Map<Text, List<Signature>> = Map(),
  constructors: Map<Text, ParameterCount> = Map(),  // by class, which may have no `init`
}

type ParameterCount = Size

// Whether a name has this id.
pub spec fn Names.is_global(self, name: Str, id: GlobalId) -> Bool {
  @globals.position(name) == Int(id)
}

pub spec fn Names.is_field(self, name: Str, id: FieldId) -> Bool {
  @fields.position(name) == Int(id)
}

pub spec fn Names.is_function(self, name: Str, id: RoutineId) -> Bool {
  @functions.position(name) == Int(id)
}

pub spec fn Names.is_class(self, name: Str, id: ClassId) -> Bool {
  @constructors.position(name) == Int(id)
}

pub spec fn Names.is_method(self, name: Str, id: MethodId) -> Bool {
  @methods.position(name) == Int(id)
}

pub spec fn Names.has_method(self, name: Str) -> Bool { @methods.has(name) }

pub spec fn Names.methods_of(self, interface: Str) -> List<Signature>? {
  @interfaces.get(interface)
}

// Whether each function's id and each class's is its position in the program, and each interface
// has the methods that the program gives it.
pub spec fn Names.describes(self, program: Program) -> Bool {
  @has_functions(program.functions, program.functions.size)
    and @has_interfaces(program.interfaces, program.interfaces.size)
    and @has_classes(program.classes, program.classes.size)
}

spec fn Names.has_functions(self, functions: [Function], count: Int) -> Bool {
  @functions.size == count and every i, function in functions {
    i >= count or @functions.position(function.signature.name.text) == i
  }
}

spec fn Names.has_interfaces(self, interfaces: [Interface], count: Int) -> Bool {
  every i, interface in interfaces {
    i >= count or @methods_of(interface.name.text) == interface.methods
  }
}

spec fn Names.has_classes(self, classes: [syntax.Class], count: Int) -> Bool {
  @constructors.size == count
    and every i, class in classes { i >= count or @constructors.position(class.name.text) == i }
}

pub fn Names.new(program: Program) -> Names {
  claim if succeeds { result.describes(program) }
  claim if succeeds {
    every class in program.classes { has_distinct_methods(class) }
  }

  require_distinct(program.globals)
  require_distinct(program.functions.map(function => function.signature.name))
  require_distinct(
    program.interfaces.map(interface => interface.name) + program.classes.map(class => class.name)
  )

  var names = Names {}
  for global in program.globals { names.globals.add(global.text) }

  for done, function in program.functions {
    invariant names.has_functions(program.functions, done)
    invariant every i in done..program.functions.size {
      not names.functions.has(program.functions[i].signature.name.text)
    }

    names.functions[function.signature.name.text] = function.signature.parameters.size
  }

  for done, interface in program.interfaces {
    invariant names.has_interfaces(program.interfaces, done)

    names.add_methods(interface.methods)
    names.interfaces[interface.name.text] = interface.methods
  }

  for done, class in program.classes {
    invariant names.has_classes(program.classes, done)
    invariant every i in done..program.classes.size {
      not names.constructors.has(program.classes[i].name.text)
    }

    names.add_class(class)
  }

  names
}

pub spec fn has_distinct_methods(class: syntax.Class) -> Bool {
  every i, method in class.methods {
    every j in 0..i {
      class.methods[j].signature.name.text != method.signature.name.text
    }
  }
}

fn Names.add_methods(edit self, methods: [Signature]) {
  require_distinct(methods.map(method => method.name))
  for method in methods {
    @methods.get_or_insert(method.name.text, Set()).add(method.parameters.size)
  }
}

fn Names.add_class(edit self, class: syntax.Class) {
  claim if succeeds { has_distinct_methods(class) }

  require_distinct(class.fields)
  for field in class.fields { @fields.add(field.text) }

  methods = class.methods.map(method => method.signature)
  @add_methods(methods)

  counts = Map.of(methods, method => (method.name.text, method.parameters.size))
  @constructors[class.name.text] = counts.get(constructor) else 0
  for interface in class.interfaces {
    for needed in @interface(interface) {
      if counts.get(needed.name.text) != needed.parameters.size {
        parameters = needed.parameters.map(parameter => parameter.text).join(", ")
        fail Mistake {
          at: interface.at,
          message: "`{class.name.text}` needs a method `{needed.name.text}({parameters})` for this interface",
        }
      }
    }
  }
}

fn require_distinct(names: [Name]) {
  claim succeeds == every i, name in names {
    every j in 0..i { names[j].text != name.text }
  }

  var seen = Set<Text>()
  for name in names {
    if not seen.add(name.text) { fail already_defined(name) }
  }
}

pub fn already_defined(name: Name) -> Mistake {
  Mistake { at: name.at, message: "`{name.text}` is already defined" }
}

pub fn unknown(kind: Str, name: Name) -> Mistake {
  Mistake { at: name.at, message: "there's no {kind} named `{name.text}`" }
}

fn require_arguments(name: Name, needed: Size, given: Size) {
  if given != needed {
    fail Mistake {
      at: name.at,
      message: "`{name.text}` takes {needed.with_noun("argument", "arguments")}, but is given {given}",
    }
  }
}

// Returns an app that has these names, and no code yet.
pub fn Names.empty_app(self) -> App {
  App { global_names: @globals.keys(), field_names: @fields.keys(), method_names: @methods.keys() }
}

pub fn Names.global(self, name: Str) -> GlobalId? { GlobalId(try @globals.position(name)) }

pub fn Names.field(self, name: Name) -> FieldId {
  FieldId(@fields.position(name.text) else fail unknown("field", name))
}

// The functions are the first of an app's routines.
pub fn Names.function(self, name: Name, argument_count: Size) -> RoutineId {
  position = @functions.position(name.text) else fail unknown("function", name)
  require_arguments(name, @functions.value_at(position), argument_count)
  RoutineId(position)
}

pub fn Names.class(self, name: Name, argument_count: Size) -> ClassId {
  position = @constructors.position(name.text) else fail unknown("class", name)
  require_arguments(name, @constructors.value_at(position), argument_count)
  ClassId(position)
}

// The receiver's class isn't known yet, so it's enough that some class or interface fits.
pub fn Names.method(self, name: Name, argument_count: Size) -> MethodId {
  position = @methods.position(name.text) else fail unknown("method", name)
  if not @methods.value_at(position).has(argument_count) {
    fail Mistake {
      at: name.at,
      message: "no method named `{name.text}` takes {argument_count.with_noun("argument", "arguments")}",
    }
  }

  MethodId(position)
}

pub fn Names.find_method(self, name: Str) -> MethodId? { MethodId(try @methods.position(name)) }

pub fn Names.interface(self, name: Name) -> [Signature] {
  @interfaces.get(name.text) else fail unknown("interface", name)
}
