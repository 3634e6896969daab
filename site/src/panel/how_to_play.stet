pub view HowToPlay() {
  <section>
    <h3>"How to play"</h3>
    <ul>
      <li>
        "Each line is a fit. Take turns leading the yarn along one, from arm to sleeve to arm, never to the same place twice."
      </li>
      <li><strong>"The tailor left without a fit loses."</strong></li>
      <li>
        "Once a match, just before your step, you may sew a new fit or snip one. It pays to be the last to do so."
      </li>
      <li>
        "On your turn, pin ribbons along fits to plan a pairing. Check tells you if more could be paired."
      </li>
    </ul>
  </section>
}
