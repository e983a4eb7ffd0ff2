// The first screen, which lists the projects that someone may see.
import ../../src/overviews
import ./layout { Shell }

view ProjectsScreen() at "/" in Shell {
  live summaries = await Server.overviews.under_way()

  <h1>"Projects"</h1>
  <ul class="list">
    for summary in @summaries {
      <li><div>{summary.names.name} <small>{summary.names.client}</small></div></li>
    }
  </ul>
}
