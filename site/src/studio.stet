// The piece that's being worked on, which the browser keeps from one visit to the next.
import storage
import ./rules/examples { Example }
import ./rules/score { Score }

live saved = storage.slot("piece", Example.eye_to_eye.piece())

pub live piece = @saved.value
pub live score = Score(@piece)
