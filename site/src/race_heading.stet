import ../../share/course { Course }
import ./how_to_play { HowToPlayButton }
import ./wording { describe_course }

// The heading of a race that isn't over, which offers the rules.
pub view RaceHeading(title: Str, course: Course) {
  <hgroup>
    <h1>{title}</h1>
    <p><span class="course">{describe_course(course)}</span> " · " <HowToPlayButton/></p>
  </hgroup>
}
