// A small type system for the tests: a number widens to a larger one, and anything is an object.
import overloads { Argument, Parameter, Signature, positional }

pub type Type = short | int | long | text | object

pub table rank(given: Type, wanted: Type) -> Int? {
  :short  | :short  => 0
  :short  | :int    => 1
  :short  | :long   => 2
  :int    | :int    => 0
  :int    | :long   => 1
  :long   | :long   => 0
  :text   | :text   => 0
  :object | :object => 0
  _       | :object => 3
  _       | _       => none
}

pub fn f(take parameters: List<Parameter<Type>>) -> Signature<Type> {
  Signature.new("f", parameters)
}

pub fn by_position(types: [Type]) -> List<Argument<Type>> { types.map(given => positional(given)) }
