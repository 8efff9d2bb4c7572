// Decides which overload a call means.
//
// You describe the signatures and the call's arguments with your own representation of types, and
// give a function that ranks each conversion or forbids it. Results refer to signatures, parameters
// and arguments by their positions in the lists that you gave, counting from 0.

pub module

part signatures, binding
