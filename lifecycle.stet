// Works out an object's status from notices that arrive late, twice or never.

pub module

import ./declaration

pub type Lifecycle = declaration.Lifecycle
pub type DeclarationError = declaration.DeclarationError
