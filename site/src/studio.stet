// The piece that's being worked on.
import ./rules/examples { Example }

pub var piece = Example.eye_to_eye.piece()
