import ../cast { Coworker }

// A portrait, whose shirt takes the color of the nearest element that has a `person-` class.
pub view Face(coworker: Coworker) {
  <svg class="face" viewBox="0 0 40 40" aria-hidden="true">
    <path d={back_hair(coworker)} fill={coworker.hair}/>
    <path class="shirt" d="M4 42q1-11 16-11t16 11z"/>
    <path d="M16.5 28h7v4l-3.5 3-3.5-3z" fill={coworker.skin}/>
    <ellipse cx="20" cy="19.5" rx="9.5" ry="10.5" fill={coworker.skin}/>
    <path d={front_hair(coworker)} fill={coworker.hair}/>
    <path class="eyes" d="M16 19.5v.5M24 19.5v.5"/>
    <path class="lines" d="M17.5 25q2.5 1.6 5 0"/>
    if coworker.has_glasses {
      <circle class="lines" cx="15.8" cy="19.7" r="3.3"/>
      <circle class="lines" cx="24.2" cy="19.7" r="3.3"/>
      <path class="lines" d="M19 19.5h2"/>
    }
  </svg>
}

table back_hair(coworker: Coworker) -> Str {
  :ada  => "M6 16a14 13 0 1 0 28 0a14 13 0 1 0-28 0"
  :cleo => "M8 29V18a12 12 0 0 1 24 0v11z"
  :eva  => "M7 35l2-18a11 11 0 0 1 22 0l2 18z"
  :hana => "M15 6a5 4.5 0 1 0 10 0a5 4.5 0 1 0-10 0"
  else  => ""
}

table front_hair(coworker: Coworker) -> Str {
  :ada  => "M10 17q1-9 10-9t10 9q-4-5-10-5t-10 5z"
  :ben  => "M10 19Q7 7 17 6q7-3 13-1q-1 2-2 3q4 4 2 11l-3-6q-8 2-14 0z"
  :cleo => "M10 15q1-8 10-8t10 8z"
  :dev  => "M10 19Q8 7 20 7t10 12l-3-6H13zM10.4 20q0 12 9.6 12t9.6-12q-2 8-9.6 7.5q-7.6.5-9.6-7.5z"
  :eva  => "M10 20Q9 7 21 8q10 0 9 12q-4-4-6-8q-6 6-14 8z"
  :finn => "M10.5 17L11 6q9-3 18 0l.5 11l-2.5-5H13z"
  :gus  => "M10 21q-3-7 4-10l-2 9zM30 21q3-7-4-10l2 9zM14 25q2-4 6-2.5q4-1.5 6 2.5q-6-1-12 0z"
  :hana => "M10 19Q9 8 20 8t10 11q-7-2-10-7q-3 5-10 7z"
}
