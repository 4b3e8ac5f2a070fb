// How to write a sheet of results.
import ../../share/kinds { Kind }

const example = """
  label,title,version,steps,inputs,replaces
  s1,Field 1 stack,2.4.0,Stack,R1,
  ,"Field 1, stars",2.10.0,Astrometry; Stack,s1; R7,
  ,,2.6.0,Astrometry,,R12
  """

pub view SheetGuide() {
  <section>
    <h2>"How to write a sheet"</h2>
    <div class="stack">
      <p>
        "Row 1 names the columns, in any order, with commas between them. Each later row is one result of yours. Only title, version and steps have to be there."
      </p>
      <pre>{example}</pre>
      <dl class="facts">
        <dt>"title"</dt>
        <dd>"Up to 120 characters. Put quotes around any text that has a comma."</dd>
        <dt>"version"</dt>
        <dd>"All three numbers, as in 2.10.0, since spreadsheets turn 2.10 into 2.1."</dd>
        <dt>"steps"</dt>
        <dd>
          "Names from " <a href="/steps">"the list of steps"</a>
          ", separated by semicolons. If a name has a semicolon of its own, write that twice."
        </dd>
        <dt>"inputs"</dt>
        <dd>
          "Earlier rows' labels, or results in the register such as R12, separated by semicolons. R12 means that very result, even if the sheet replaces it."
        </dd>
        <dt>"label"</dt>
        <dd>
          "A name for later rows to use as an input. It isn't saved, and can't have a semicolon or look like R12 or 12."
        </dd>
        <dt>"replaces"</dt>
        <dd>
          "A result of yours that this row replaces. A blank title, kind or description then keeps the old one."
        </dd>
        <dt>"kind"</dt>
        <dd>"One of {Kind.all.map(kind => "{kind.label}").join(", ")}. A blank is Other."</dd>
        <dt>"location"</dt>
        <dd>"Where it's kept, in up to 300 characters."</dd>
        <dt>"description"</dt>
        <dd>"Up to 2,000 characters."</dd>
        <dt>"advised"</dt>
        <dd>"Ignored. A downloaded sheet of reruns has the advised version here."</dd>
      </dl>
    </div>
  </section>
}
