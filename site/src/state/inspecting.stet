// The model whose details are open.
import ../rules/parts { Model }

pub var opened: Model? = none

pub fn open(model: Model) { @opened = model }

pub fn close() { @opened = none }
