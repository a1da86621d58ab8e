// Fills the empty paper of someone's first chart, until they reveal a point.
pub view Welcome() {
  <div class="welcome">
    <h2>"Would you know when to stop the line?"</h2>
    <ol>
      <li><b>"Watch"</b>" the measurements arrive, one at a time."</li>
      <li><b>"Stop"</b>" as soon as they meet one of the listed rules."</li>
      <li><b>"Select"</b>" the points that prove it."</li>
    </ol>
    <p>"Some charts are only scatter, and should be passed. The drill learns which way you err."</p>
  </div>
}
