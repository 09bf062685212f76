// A wolf's head and shoulders, drawn around the middle of the skull.
import ../rules/wolf { Wolf }

pub type Mood = cheerful | foiled | delighted

pub view Portrait(wolf: Wolf, mood: Mood) {
  <g class="wolf {wolf.name} {mood.name}">
    <path class="fur" d="M-70 112C-72 70-50 48-30 36H36C62 52 84 76 86 112Z"/>
    <path class="napkin" d="M-36 46Q4 70 46 50Q44 92 8 112Q-34 90-36 46Z"/>
    <g class="head">
      <path class="fur ear back" d="M6-44Q14-76 34-92Q48-62 42-28Z"/>
      <Jaw mood={mood}/>
      <path
        class="fur"
        d="M-48-12C-48-42-20-54 4-52C28-50 42-38 50-20C70-14 92-15 110-19C122-8 116 12 98 18C76 25 44 28 18 16C12 30 12 44 2 54L-8 46-24 58-28 45-52 48-46 33-68 28-52 15-66 4Z"
      />
      <path
        class="pale"
        d="M16 14C4 6-14 8-26 18L-40 22-32 30-36 40-22 38-20 49-8 40 1 47C9 38 9 26 16 14Z"
      />
      <path class="pale" d="M22 14C50 6 84 4 112 0C110 8 104 13 96 16C76 22 46 25 22 14Z"/>
      <g class="ear front">
        <path class="fur" d="M-46-22Q-58-62-42-96Q-14-78-4-48"/>
        <path class="inner-ear" d="M-38-36Q-45-58-39-79Q-22-66-16-47Z"/>
      </g>
      <path class="dark" d="M98-20C106-28 124-27 125-16C125-7 116-2 111-3C104-5 96-12 98-20Z"/>
      <path class="line" d="M66-13q4 3 4 7M76-13q4 3 4 7"/>
      <Face mood={mood}/>
      <Outfit wolf={wolf}/>
    </g>
  </g>
}

view Jaw(mood: Mood) {
  if mood == :foiled {
    <path class="pale outlined" d="M4 14H94C88 36 44 46 0 44Z"/>
  } else {
    <path class="mouth" d="M14 12H96L88 34 20 40Z"/>
    <g class="jaw">
      <path class="pale outlined" d="M10 16C30 40 62 40 92 32C90 50 46 62 0 48Z"/>
      <path class="tooth" d="M72 36l5-9 4 8ZM52 37l5-7 4 7Z"/>
      if mood == :delighted { <path class="tongue" d="M44 30C42 66 76 72 72 30Z"/> }
    </g>
    <path class="tooth" d="M30 19l4 11 7-9ZM44 22l5 10 6-9ZM60 22l5 10 5-11ZM80 20l5 14 6-17Z"/>
  }
}

view Face(mood: Mood) {
  <g class="eyes">
    <ellipse class="eye" cx="4" cy="-16" rx="11" ry="12"/>
    <ellipse class="eye" cx="32" cy="-20" rx="9" ry="11"/>
    <g class="pupils">
      <ellipse class="dark" cx="7" cy="-16" rx="4" ry="6.5"/>
      <ellipse class="dark" cx="35" cy="-20" rx="3.5" ry="6"/>
      <circle cx="8.5" cy="-19" r="1.6" fill="#fff"/>
      <circle cx="36" cy="-23" r="1.4" fill="#fff"/>
    </g>
  </g>
  if mood == :foiled {
    <path class="line brow" d="M-12-26Q2-28 12-38M26-39Q34-32 44-31"/>
    <path class="line" d="M22 17Q8 18 4 32"/>
    <path d="M-5-5q-9 13 0 15q9-2 0-15" fill="#8fd0ff"/>
  } else {
    <path class="line brow" d="M-12-34Q2-38 15-28M24-33Q32-41 42-37"/>
    <path class="line" d="M10 17Q12 10 20 8"/>
  }
}

view Outfit(wolf: Wolf) {
  match wolf {
    :cub => <path class="fur" d="M-10-50l-3-15 11 8 4-14 6 13 9-7-1 15"/>
    :grizzle => {
      <path class="outlined" d="M-26-46L-32-92Q-6-100 20-94L22-50Z" fill="#2f2b3d"/>
      <path d="M-27-58L-28-68 21-70V-60Z" fill="#b23a2e"/>
      <path class="outlined" d="M-44-44Q-2-64 42-50Q0-42-44-44Z" fill="#2f2b3d"/>
      <circle cx="4" cy="-16" r="15" fill="#fff3" stroke="#e8c15a" stroke-width="2.5"/>
      <path d="M-9-8Q-30 20-24 56" fill="none" stroke="#e8c15a" stroke-width="1.5"/>
    }
    :countess => {
      <path
        class="outlined"
        d="M-14-48L-20-74-6-62 4-82 13-62 27-72 22-46Q4-54-14-48Z"
        fill="#f0c95c"
      />
      <circle cx="4" cy="-59" r="3.5" fill="#b23a2e"/>
      <path class="line" d="M-6-22l-7-3M-7-17l-7 0"/>
      <path class="pearls" d="M-34 60Q2 88 42 62"/>
    }
    :grandmother => {
      <path class="outlined" d="M-56-16C-84-66 10-104 40-46Z" fill="#eeb8c8"/>
      <path class="frill" d="M-54-15Q-22-52 38-46"/>
      <g fill="#fff3" stroke="#7a4b2a" stroke-width="2.5">
        <circle cx="8" cy="-11" r="13"/>
        <circle cx="38" cy="-15" r="11"/>
        <path d="M21-13h6M-5-12L-40-22"/>
      </g>
    }
    :stranger => {
      <path
        class="dark"
        fill-rule="evenodd"
        d="M-49-24Q0-42 47-33L51-14Q44-3 26-5Q16-8 14-1Q-10 6-18-6L-50-10ZM-6-16a10 10.5 0 1 0 20 0a10 10.5 0 1 0-20 0M24-20a8 9.5 0 1 0 16 0a8 9.5 0 1 0-16 0"
      />
      <path class="outlined" d="M-48-16L-76-26-68-12-78 2Z" fill="#2a2c40"/>
      <path class="outlined" d="M-6-62C-30-86-52-84-70-98C-66-70-40-58-6-56Z" fill="#f0c95c"/>
      <path class="outlined" d="M-28-48L-22-82Q2-74 24-88L34-52Z" fill="#3f7d5a"/>
      <path d="M-26-58L-25-66 30-68 32-60Z" fill="#2a2c40"/>
      <path class="outlined" d="M-70-34Q-10-70 76-54Q20-34-70-34Z" fill="#3f7d5a"/>
    }
  }
}
