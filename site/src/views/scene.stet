// The clearing, where the wolf sits at his table and the flock grazes behind him.
import ../rules/wolf { Wolf }
import ./portrait { Mood, Portrait }

const stars = [(22, 26), (58, 12), (232, 40), (268, 14), (384, 22), (292, 70), (14, 84), (388, 96)]
const pines = [(8, 168, 1.2), (38, 172, 0.9), (214, 160, 0.7), (240, 154, 0.55), (396, 150, 0.8)]
const flock = [(282, 164, 0.8), (326, 150, 0.7), (370, 168, 0.9), (322, 194, 1.05)]

table describe(mood: Mood) -> Str {
  :cheerful  => "A wolf sits at a laid table, with four sheep on the hill behind."
  :foiled    => "The hill is empty, and the wolf has only a turnip to eat."
  :delighted => "The wolf licks its lips, as the sheep run for their lives."
}

pub view Scene(wolf: Wolf, mood: Mood) {
  <svg viewBox="0 0 400 250" role="img" aria-label={describe(mood)} class="{wolf.name} {mood.name}">
    <Sky/>
    <path d="M0 160 Q90 130 190 158 T400 132 V250 H0Z" fill="#28395a"/>
    for i, (x, y, size) in pines key i {
      <path
        transform="translate({x} {y}) scale({size})"
        d="M0-70 14-42H8L21-18H12L27 6H-27L-12-18H-21L-8-42H-14Z"
        fill="#1a2746"
      />
    }
    <path d="M0 200 Q160 196 250 162 T400 160 V250 H0Z" fill="#33566a"/>
    if mood != :foiled {
      for i, (x, y, size) in flock key i {
        <g transform="translate({x} {y}) scale({size})">
          <g class="sheep" style.animation-delay="{i * -370}ms"><Sheep/></g>
        </g>
      }
    }
    <g transform="translate(112 112)"><Portrait wolf={wolf} mood={mood}/></g>
    <Table has_turnip={mood == :foiled}/>
  </svg>
}

view Sky() {
  <circle cx="336" cy="56" r="46" fill="#f7e7b0" opacity="0.08"/>
  <circle cx="336" cy="56" r="36" fill="#f7e7b0" opacity="0.12"/>
  <circle cx="336" cy="56" r="27" fill="#f7e7b0"/>
  <g fill="#e6d191">
    <circle cx="327" cy="48" r="5"/>
    <circle cx="345" cy="65" r="7"/>
    <circle cx="346" cy="45" r="3"/>
  </g>
  for i, (x, y) in stars key i {
    <circle class="star" cx={x} cy={y} r="1.4" fill="#fff" style.animation-delay="{i * -700}ms"/>
  }
}

// A sheep that stands on the origin, and faces left.
pub view Sheep() {
  <path d="M-8-8V1M8-8V1" stroke="#2a2535" stroke-width="3" stroke-linecap="round"/>
  <path
    d="M-13-20a7 7 0 0 1 10-5a7 7 0 0 1 11 1a7 7 0 0 1 8 9a6 6 0 0 1-7 9a7 7 0 0 1-10 1a7 7 0 0 1-10-3a7 7 0 0 1-2-12Z"
    fill="#fbf8f0"
    stroke="#d9d2c4"
  />
  <ellipse cx="-17" cy="-17" rx="6" ry="7.5" fill="#2a2535" transform="rotate(20 -17 -17)"/>
  <path d="M-23-22l-5 1M-11-22l4 2" stroke="#2a2535" stroke-width="3.5" stroke-linecap="round"/>
  <circle cx="-16.5" cy="-24.5" r="4" fill="#fbf8f0"/>
  <circle cx="-19.5" cy="-18" r="1.2" fill="#fff"/>
  <circle cx="-14.5" cy="-17.5" r="1.2" fill="#fff"/>
}

view Table(has_turnip: Bool) {
  <pattern
    id="gingham"
    width="24"
    height="24"
    patternUnits="userSpaceOnUse"
    patternTransform="scale(1 0.55)"
  >
    <path d="M0 0H24V24H0Z" fill="#fbf1df"/>
    <path d="M0 0H12V24H0Z" fill="#c2463a" opacity="0.5"/>
    <path d="M0 0H24V12H0Z" fill="#c2463a" opacity="0.5"/>
  </pattern>
  <path d="M0 220H400V250H0Z" fill="url(#gingham)"/>
  <ellipse cx="120" cy="233" rx="50" ry="12" fill="#fff" stroke="#8fa1c9" stroke-width="2"/>
  <ellipse cx="120" cy="233" rx="32" ry="6.5" fill="#e9ecf5"/>
  if has_turnip {
    <path d="M120 214q-14-8-11-19q9 4 11 19q2-17 13-20q2 13-13 20" fill="#6cab5b"/>
    <path d="M120 211c19 0 19 22 0 26c-19-4-19-26 0-26" fill="#f6efe2" stroke="#b9a9a0"/>
    <path d="M106 222c0-15 28-15 28 0q-14 4-28 0" fill="#a15b9e"/>
  }
  <g fill="none" stroke="#e3e7f2" stroke-width="4" stroke-linecap="round">
    <path d="M34 226V178M26 160v10a8 8 0 0 0 16 0v-10M34 160v16"/>
    <path d="M206 226V192"/>
    <path d="M204 194V160q11 10 8 34Z" fill="#e3e7f2" stroke-width="1"/>
  </g>
  <g class="paws" stroke="#2a2c40" stroke-width="2">
    <path d="M20 214a15 13 0 1 1 0 1M22 208h12M22 216h12"/>
    <path d="M190 214a15 13 0 1 1 0 1M206 208h12M206 216h12"/>
  </g>
}
