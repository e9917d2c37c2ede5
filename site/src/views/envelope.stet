// The letter as the clerk sees it.
import ../drawing/handwriting { Line, Stroke, address_lines, postmark_lines }
import ../mail/letters { Letter }
import ../rules/scans { Field }
import ../town/town

// `ringed` is the field that's being asked for.
pub view Envelope(letter: Letter, ringed: Field? = none) {
  <svg
    class="envelope paper-{letter.style % 5} ink-{letter.style % 3}"
    viewBox="0 0 560 320"
    role="img"
    aria-label={describe(letter)}
  >
    <rect class="paper" width="560" height="320" rx="6"/>
    <path class="crease" d="M4 4L280 186L556 4M4 316L214 142M556 316L346 142"/>
    if letter.style % 5 == 0 { <rect class="airmail" x="5" y="5" width="550" height="310"/> }
    <PostageStamp style={letter.style}/>
    <g class="postmark" transform="translate(392 72) rotate(-8)">
      <circle r="47"/>
      for y in [-18, -2, 14, 30] {
        <path d="M52 {y}q13 -8 26 0t26 0t26 0t22 0"/>
      }
      for i, line in postmark_lines(letter) key i { <Writing line={line} ringed={ringed}/> }
    </g>
    <g class="address">
      for i, line in address_lines(letter) key i { <Writing line={line} ringed={ringed}/> }
    </g>
  </svg>
}

// Someone who can't see the envelope is told what a sharp eye would make out.
fn describe(letter: Letter) -> Text {
  address =
    "{letter.spelled(:number)} {letter.spelled(:street)}, {town.name} {letter.spelled(:zone)}"
  note = if letter.note.is_empty() { "" } else { " A note says: {letter.note}." }
  "To {letter.spelled(:name)}, {address.trim()}. Postmarked on day {letter.spelled(:day)}.{note}"
}

view Writing(line: Line, ringed: Field?) {
  <g data-field={line.field?.name} transform="translate({line.x} {line.y}) scale({line.scale})">
    <g transform="skewX({line.slant})">
      <g class="stain" filter="url(#stain)">
        for i, stroke in line.strokes key i {
          if stroke.wear == :smeared {
            <ellipse
              cx={stroke.x + stroke.width / 2.0 + 1.0}
              cy="-5.5"
              rx={stroke.width / 2.0 + 4.0}
              ry="11"
            />
          }
        }
      </g>
      for i, stroke in line.strokes key i { <Character stroke={stroke}/> }
    </g>
    if ringed is not none and line.field == ringed {
      <rect
        class="ring"
        x="-5"
        y="-18.5"
        width={line.width + 10.0}
        height="24.5"
        rx="11"
        pathLength="1"
      />
    }
  </g>
}

view Character(stroke: Stroke) {
  <g transform="translate({stroke.x} {stroke.y}) rotate({stroke.tilt})">
    match stroke.wear {
      :clear => <Shape stroke={stroke}/>
      :smeared => <g class="smear" filter="url(#smear)">
        <rect class="bounds" x="-6" y="-20" width="28" height="30"/><Shape stroke={stroke}/>
      </g>
      :blotted => <g class="blot" filter="url(#blot)">
        <ellipse cx="4.5" cy="-6" rx="5.6" ry="7.6"/>
        <circle cx="9" cy="4" r="1"/>
        <circle cx="0" cy="-16" r=".7"/>
      </g>
    }
  </g>
}

view Shape(stroke: Stroke) {
  if stroke.path is some(path) { <path d={path}/> } else { <text>"{stroke.char}"</text> }
}

view PostageStamp(style: Int) {
  <g class="postage postage-{style % 4}" transform="translate(460 24) rotate({style % 5 - 2})">
    <rect class="margin" width="72" height="88"/>
    <rect class="perforation" width="72" height="88"/>
    <rect class="picture" x="7" y="7" width="58" height="74"/>
    <path
      class="lighthouse"
      d="M29 64L32 34H40L43 64ZM31 32V25L36 20L41 25V32ZM12 70q6 -6 12 0t12 0t12 0t12 0v3q-6 6 -12 0t-12 0t-12 0t-12 0Z"
    />
    <path class="beam" d="M30 27L10 20V34ZM42 27L62 20V34Z"/>
    <text x="11" y="58">"{3 + style % 4}d"</text>
  </g>
}

// The filters that every envelope uses. The page draws this once.
pub view InkFilters() {
  <svg class="filters" aria-hidden="true">
    <filter id="smear" x="0" y="0" width="1" height="1">
      <feTurbulence type="fractalNoise" baseFrequency=".35" numOctaves="2" seed="4"/>
      <feDisplacementMap
        in="SourceGraphic"
        scale="2"
        xChannelSelector="R"
        yChannelSelector="G"
        result="rough"
      />
      <feGaussianBlur stdDeviation="2.2 .9"/>
      <feOffset dx="2" dy=".8" result="trail"/>
      <feGaussianBlur in="rough" stdDeviation=".85" result="core"/>
      <feMerge><feMergeNode in="trail"/><feMergeNode in="core"/></feMerge>
    </filter>
    <filter id="stain" x="-.5" y="-.5" width="2" height="2">
      <feTurbulence type="fractalNoise" baseFrequency=".12" numOctaves="3" seed="9"/>
      <feDisplacementMap in="SourceGraphic" scale="9" xChannelSelector="R" yChannelSelector="G"/>
      <feGaussianBlur stdDeviation=".5"/>
    </filter>
    <filter id="blot" x="-.5" y="-.5" width="2" height="2">
      <feTurbulence type="fractalNoise" baseFrequency=".25" numOctaves="2" seed="2"/>
      <feDisplacementMap in="SourceGraphic" scale="5" xChannelSelector="R" yChannelSelector="G"/>
      <feGaussianBlur stdDeviation=".15"/>
    </filter>
  </svg>
}
