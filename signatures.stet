// What a caller declares: parameters, signatures and the arguments of a call.

part of overloads

// The value of a default stays with the caller, who is only told when to use it.
pub type Kind = required | defaulted

pub data Parameter<Wanted: Owned> { name: Text, wants: Wanted, kind: Kind }

// A parameter that has to get one argument.
pub fn required<Wanted: Owned>(take name: Text, take wants: Wanted) -> Parameter<Wanted> {
  Parameter { name, wants, kind: :required }
}

// A parameter that gets one argument, or else its default.
pub fn defaulted<Wanted: Owned>(take name: Text, take wants: Wanted) -> Parameter<Wanted> {
  Parameter { name, wants, kind: :defaulted }
}

// One overload. Its name is only for people to read, and plays no part in the choice.
pub type Signature<Wanted: Owned> {
  pub readonly name: Text,
  pub readonly parameters: List<Parameter<Wanted>>,
}

pub fn Signature.new(
  take name: Text,
  take parameters: List<Parameter<Wanted>>,
) -> Signature<Wanted> {
  Signature { name, parameters }
}

// `given` is the argument's type, or whatever else the ranking function needs to know about it.
pub data Argument<Given: Owned> { given: Given }

pub fn positional<Given: Owned>(take given: Given) -> Argument<Given> { Argument { given } }
