// The first screen, which lists the projects that someone may see.
import ../../src/projects
import ./layout { Shell }

view ProjectsScreen() at "/" in Shell {
  live summaries = await Server.projects.list()

  <h1>"Projects"</h1>
  <ul class="list">
    for summary in @summaries {
      <li><div>{summary.name} <small>{summary.client}</small></div></li>
    }
  </ul>
}
