// The drawing that's on the sheet.
import ./doodle { Doodle }
import ./drawing { Drawing }
import ./examples { Example }

pub var current = Drawing(Doodle { picture: Example.cat.picture() })

pub fn open_example(example: Example) { @current.apply(:replace_picture(example.picture())) }
