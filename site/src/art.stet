// The dolls themselves. Each takes its color from the `--paint` of the element around it.
import ./dolls { Mood }

// A face in its kerchief. The face is centered on the origin, and has a radius of 20.
view Head(mood: Mood) {
  <circle class="trim" r="22.5"/>
  <circle class="skin" r="20"/>
  <path class="hair" d="M-20 0A20 20 0 0 1 20 0Q6-3 0-13Q-6-3-20 0Z"/>
  <circle class="cheek" cx="-11.5" cy="8" r="4.2"/>
  <circle class="cheek" cx="11.5" cy="8" r="4.2"/>
  match mood {
    :asleep => <path class="line" d="M-11 1.5q3.5 3.5 7 0M4 1.5q3.5 3.5 7 0"/>
    :content => <path class="line" d="M-11 3q3.5-5 7 0M4 3q3.5-5 7 0"/>
    :waiting | :crowded => <path class="eyes" d="M-7.5 1.5v1M7.5 1.5v1"/>
  }
  match mood {
    :asleep => <path class="mouth" d="M-1.5 11.5h3"/>
    :waiting => <path class="mouth" d="M-3 11q3 2 6 0"/>
    :content => <path class="smile" d="M-5 9.5h10a5 5.5 0 0 1-10 0Z"/>
    :crowded => <path class="mouth" d="M-4 13.5q4-4.5 8 0"/>
  }
}

// A doll as a clue, with her count on her apron. She's centered on the origin, and fills a cell.
pub view Token(mood: Mood, children: Int) {
  <g class="token {mood.name}">
    <path
      class="body"
      d="M-22-22a22 22 0 0 1 44 0c0 10 10 16 10 37q0 22-15 27h-34q-15-5-15-27c0-21 10-27 10-37Z"
    />
    <g transform="translate(0 -22) scale(.76)"><Head mood={mood}/></g>
    <circle class="apron" cy="18" r="20.5"/>
    <text class="count" y="18">"{children}"</text>
  </g>
}

// A whole doll, 100 wide and 160 tall, who stands on the origin. Her two halves meet at y = -62.
pub view Figure(mood: Mood, is_opening: Bool = false) {
  <g class="figure {mood.name}" class.opening={is_opening}>
    <path class="body" d="M-48-62C-54-34-46-12-33 0h66C46-12 54-34 48-62Z"/>
    <path class="apron" d="M-31-62c-4 26 8 50 31 50s35-24 31-50Z"/>
    <g transform="translate(0 -39) scale(.85)"><Flower/></g>
    <g class="upper">
      <path class="body" d="M-48-62C-45-84-35-94-35-125a35 35 0 0 1 70 0C35-94 45-84 48-62Z"/>
      <path class="apron" d="M-31-62q3-20 14-30h34q11 10 14 30Z"/>
      <path class="knot" d="M0-93q-19-2-24 15q18 2 24-15q6 17 24 15q-5-17-24-15Z"/>
      <path class="seam" d="M-48-62h96"/>
      <g transform="translate(0 -123) scale(1.25)"><Head mood={mood}/></g>
    </g>
  </g>
}

// The place of a doll who hasn't been found yet.
pub view Silhouette() {
  <path
    class="silhouette"
    d="M-33 0C-46-12-54-34-48-62C-45-84-35-94-35-125a35 35 0 0 1 70 0C35-94 45-84 48-62C54-34 46-12 33 0Z"
  />
}

// A painted rose with two leaves, which reaches about 28 from the origin.
pub view Flower() {
  <path class="leaf" d="M0 8q-16 20-27 6q9-14 27-6q18-8 27 6q-11 14-27-6Z"/>
  for turn in 0..6 {
    <circle class="petal" cy="-11" r="7.5" transform="rotate({turn * 60})"/>
  }
  <circle class="trim" r="6.5"/>
}
