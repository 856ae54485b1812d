// An open wish, in words. It lies over the corner of the stage that no pin can reach.
import ./stage/emblems { Emblem }
import ./wish { Wish }

pub view WishCard(wish: Wish) {
  <p class="wish by-{wish.kitten.name}">
    <em>"{wish.kitten.title} wishes for "</em>
    for i, chord in wish.chords key i {
      <span>
        if i > 0 { <em>" or "</em> }
        <Emblem mood={chord.mood}/>
        <strong>{chord.words()}</strong>
      </span>
    }
  </p>
}
