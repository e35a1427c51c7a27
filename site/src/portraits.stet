// The two sides' faces, which show who's ahead.

pub view TeacherPortrait(is_ahead: Bool) {
  <svg class="portrait" class.ahead={is_ahead} viewBox="0 0 80 80" aria-hidden="true">
    <rect width="80" height="80" fill="#f3d58a"/>
    <path d="M 10 82 Q 12 60 40 59 Q 68 60 70 82 Z" fill="#7b3f62"/>
    <path d="M 31 58 L 40 72 L 49 58 Z" fill="#fbf7ea"/>
    <circle cx="40" cy="12" r="8.5" fill="#8b8790"/>
    <path d="M 27 13 L 54 6" stroke="#d9402f" stroke-width="2.5" stroke-linecap="round"/>
    <circle cx="40" cy="36" r="21" fill="#8b8790"/>
    <path d="M 23 38 Q 33 33 40 23 Q 47 33 57 38 Q 57 61 40 61 Q 23 61 23 38 Z" fill="#eebf9a"/>
    <g class="ink">
      <circle cx="32" cy="42" r="6"/>
      <circle cx="48" cy="42" r="6"/>
      <path d="M 38 42 H 42"/>
    </g>
    <g transform="translate(40 42) scale(1.25)"><Expression is_glad={is_ahead} eye_gap={6.4}/></g>
  </svg>
}

pub view ClassPortrait(is_ahead: Bool) {
  <svg class="portrait" class.ahead={is_ahead} viewBox="0 0 80 80" aria-hidden="true">
    <rect width="80" height="80" fill="#b5def0"/>
    <g transform="translate(21 31) scale(0.92)">
      <circle cx="-11" cy="-13" r="6" fill="#2c2a26"/>
      <circle cx="11" cy="-13" r="6" fill="#2c2a26"/>
      <Pupil skin="#a9714b" hair="#2c2a26" shirt="#e8873a" is_glad={is_ahead}/>
    </g>
    <g transform="translate(59 31) scale(0.92)">
      <Pupil skin="#f6d2b4" hair="#c2562b" shirt="#3f8f6b" is_glad={is_ahead}/>
    </g>
    <g transform="translate(40 54)">
      <Pupil skin="#e0ac7e" hair="#4a3222" shirt="#3567a8" is_glad={is_ahead}/>
    </g>
  </svg>
}

view Pupil(skin: Literal, hair: Literal, shirt: Literal, is_glad: Bool) {
  <path d="M -21 54 Q -22 13 0 12 Q 22 13 21 54 Z" fill={shirt}/>
  <circle r="14" fill={skin}/>
  <path d="M -14.5 0 A 14.5 15.5 0 0 1 14.5 0 Q 9 -4 5 -9 Q -4 -3 -14.5 0 Z" fill={hair}/>
  <g transform="translate(0 1)"><Expression is_glad={is_glad} eye_gap={5.0}/></g>
}

view Expression(is_glad: Bool, eye_gap: F64) {
  <circle cx={-eye_gap} r="1.6" fill="#2c2a26"/>
  <circle cx={eye_gap} r="1.6" fill="#2c2a26"/>
  <path
    class="ink"
    d={if is_glad { "M -4.5 6.5 Q 0 12 4.5 6.5" } else { "M -3.5 9.5 Q 0 6 3.5 9.5" }}
  />
}
