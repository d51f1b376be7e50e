// The chair's list of the treaty's articles.
import ../../src/articles
import ./layout { Field, Shell }

view ArticlesScreen() at "/articles" in Shell {
  live treaty = await Server.articles.list()

  <title>"Articles"</title>
  <header>
    <hgroup>
      <h1>"Articles"</h1>
      <p>"Every delegation is asked about each of these."</p>
    </hgroup>
  </header>
  <ul class="list">
    for article in @treaty {
      <li>"{article.heading.number} {article.heading.title}"</li>
    }
  </ul>
  <form
    on.submit={
      await Server.articles.add(form)
      form.reset()
    }
  >
    <Field label="Number" name="number" required/>
    <Field label="Title" name="title" required/>
    <button class="primary">"Add"</button>
  </form>
}
