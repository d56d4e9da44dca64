// The two sliders under the tangle.
import ../rules/room { quickest_pace, slowest_pace }
import ../rules/swing { most_swing }
import ../slider { Buttons, Slider }
import ../studio

pub view SwingAndPace() {
  <Slider
    class="swing"
    input_id="swing"
    label="Swing"
    current={studio.piece.swing}
    least={0}
    most={most_swing}
    describe={percent => "{percent}%"}
    buttons={Buttons { less: "Less swing", more: "More swing" }}
    on.set={studio.change(piece => piece.swing = value)}
  />
  <Slider
    class="pace row end"
    input_id="pace"
    label="Pace"
    current={studio.piece.pace}
    least={slowest_pace}
    most={quickest_pace}
    describe={pace => "{pace} bpm"}
    speaks_unit={false}
    on.set={studio.change(piece => piece.pace = value)}
  />
}
