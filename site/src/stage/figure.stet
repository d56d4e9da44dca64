// A twin at life size, with its feet at the origin. They differ only in the color of their coats.

// `stride` moves the limbs, from -1 to 1, and `song` opens the mouth, from 0 to 1.
pub view Figure(stride: F64 = 0.0, song: F64 = 0.0) {
  limb_angle = (stride * 20.0).round_to(1)

  <ellipse class="shadow" rx="24" ry="6"/>
  <g transform="translate(0 {(3.0 * stride.abs() - 3.0).round_to(1)})">
    <path class="leg" d="M-7 -32V0h-3" transform="rotate({limb_angle} -7 -32)"/>
    <path class="leg" d="M7 -32V0h3" transform="rotate({-limb_angle} 7 -32)"/>
    <Arm side={-1.0} lift={song * 24.0 + limb_angle / 2.0}/>
    <Arm side={1.0} lift={song * 24.0 - limb_angle / 2.0}/>
    <path class="coat" d="M-10 -80H10Q16 -60 23 -31Q0 -24 -23 -31Q-16 -60 -10 -80Z"/>
    <path class="buttons" d="M0 -63v0M0 -53v0M0 -43v0"/>
    <path class="hair" d="M-20 -82V-99A20 21 0 0 1 20 -99V-82Q0 -77 -20 -82Z"/>
    <path class="collar" d="M-11 -81Q-9 -68 0 -76Q9 -68 11 -81Z"/>
    <circle class="skin" cy="-95" r="15.5"/>
    <path class="hair" d="M-17 -101A17 16 0 0 1 17 -101Q0 -104 -17 -101Z"/>
    <path class="coat" d="M11 -115l-7 -8l-3 10ZM11 -115l11 -1l-5 9Z"/>
    <path class="eyes" d="M-6 -96v1M6 -96v1"/>
    <path class="cheeks" d="M-10 -90v0M10 -90v0"/>
    <ellipse class="mouth" cy="-87" rx="2.8" ry={(0.9 + song * 3.2).round_to(1)}/>
  </g>
}

view Arm(side: F64, lift: F64) {
  <g transform="scale({side} 1) rotate({-lift.round_to(1)} 10 -75)">
    <circle class="skin" cx="23" cy="-47" r="3.8"/>
    <path class="sleeve" d="M10 -75L21 -52"/>
  </g>
}
