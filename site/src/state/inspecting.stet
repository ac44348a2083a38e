// The model whose details are open.
import ../rules/parts { Model }
import ./planning

// Only its name is kept, since its parts can change while it's open.
var name: Text? = none

pub live opened: Model? = planning.cars.first_where(model => @name == model.name)

pub fn open(model: Model) { @name = model.name }

pub fn close() { @name = none }
