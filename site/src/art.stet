// The dolls themselves. Each takes its color from the `--paint` of the element around it.
import ./dolls { Mood }

// A face in its kerchief. The face is centered on the origin, and has a radius of 20.
view Head(mood: Mood) {
  <circle class="trim" r="22.5"/>
  <circle class="skin" r="20"/>
  <path class="hair" d="M-20 0A20 20 0 0 1 20 0Q6-3 0-13Q-6-3-20 0Z"/>
  <circle class="cheek" cx="-11.5" cy="8" r="4.2"/>
  <circle class="cheek" cx="11.5" cy="8" r="4.2"/>
  match mood {
    :asleep => <path class="line" d="M-11 1.5q3.5 3.5 7 0M4 1.5q3.5 3.5 7 0"/>
    :content => <path class="line" d="M-11 3q3.5-5 7 0M4 3q3.5-5 7 0"/>
    :waiting | :crowded => <path class="eyes" d="M-7.5 1.5v1M7.5 1.5v1"/>
  }
  match mood {
    :asleep => <path class="mouth" d="M-1.5 11.5h3"/>
    :waiting => <path class="mouth" d="M-3 11q3 2 6 0"/>
    :content => <path class="smile" d="M-5 9.5h10a5 5.5 0 0 1-10 0Z"/>
    :crowded => <path class="mouth" d="M-4 13.5q4-4.5 8 0"/>
  }
}

// A doll as a clue, with her count on her apron. She's centered on the origin, and fills a cell.
pub view Token(mood: Mood, children: Int) {
  <g class="token {mood.name}">
    <path
      class="body"
      d="M-22-22a22 22 0 0 1 44 0c0 10 10 16 10 37q0 22-15 27h-34q-15-5-15-27c0-21 10-27 10-37Z"
    />
    <g transform="translate(0 -22) scale(.76)"><Head mood={mood}/></g>
    <circle class="apron" cy="18" r="20.5"/>
    <text class="count" y="18">"{children}"</text>
  </g>
}
