// A collaboration with a season of work in it, for screenshots and for tests that wander.
import server/scenarios { TestClient, anonymous, checkpoint, wait }
import ../share/kinds { Kind }
import ../share/versions { version }
import ./account { mailed_code, signed_in }
import ./defects
import ./helpers { report }
import ./people
import ./recording { Entry }
import ./records { Details, Recipe, Report, ResultNumber, StepNumber }
import ./reset
import ./roles { Role }
import ./steps { Wording }

// Returns two astronomers, Amara and Tomás, and a maintainer, Ingrid.
pub fn busy_season() -> (TestClient, TestClient, TestClient) {
  ingrid = member("ingrid", "Ingrid Solberg", :maintainer)
  (amara, tomas) =
    (member("amara", "Amara Okafor", :astronomer), member("tomas", "Tomás Herrera", :astronomer))
  for (name, purpose) in pipeline { _ = ingrid.send(Server.steps.add(Wording { name, purpose })) }
  record_results(amara, tomas, member("mei", "Mei-Ling Chen", :astronomer))
  wait(2h)
  post_defects(ingrid)
  _ = tomas.send(
    Server.recording.replace(
      ResultNumber(1),
      made("Master flats, g and r (redone)", :calibration, "2.5", [1, 2], []),
    )
  )
  (amara, tomas, ingrid)
}

const pipeline: List<(Text, Text)> = [
  ("Bias subtraction", "Removes the readout offset from each raw frame."),
  ("Flat-fielding", "Divides out each pixel's response and the vignetting."),
  ("Astrometric solution", "Fits each frame's WCS to Gaia stars."),
  ("Coaddition", "Resamples frames and stacks them."),
  ("Source extraction", "Finds and deblends sources."),
  ("PSF photometry", "Measures fluxes by fitting the point-spread function."),
  ("Model fitting", "Fits isochrones, periods or profiles."),
  ("Plotting", "Draws figures for papers."),
]

fn record_results(amara: TestClient, tomas: TestClient, mei: TestClient) {
  add(tomas, made("Master flats, g and r", :calibration, "2.3.1", [1, 2], []))
  add(mei, made("Astrometric reference frame", :calibration, "2.4", [3], []))
  add(amara, made("NGC 6397 deep stack", :image, "2.5", [3, 4], [1, 2]))
  add(tomas, made("Standard-star zero points", :calibration, "2.5", [5], [1]))
  add(amara, made("NGC 6397 star catalog", :catalog, "2.6", [5, 6], [3, 4]))
  add(mei, made("Isochrone fit and cluster age", :model, "2.6", [7], [5]))
  add(amara, made("Color–magnitude diagram for the paper", :figure, "2.7", [8], [5, 6]))
  add(amara, made("Proper motions of field stars", :catalog, "2.7", [3, 5], [2]))
  add(mei, made("RR Lyrae light curves", :light_curve, "2.6.1", [6], [2]))
  add(amara, made("RR Lyrae periods", :model, "2.8", [7], [9]))
}

fn post_defects(ingrid: TestClient) {
  gain = report("Gain applied twice on amplifier B", StepNumber(2), "2.3", "2.5")
  description = "The right half of each chip comes out about 3% too faint. Colors are mostly spared, but magnitudes aren't."
  for posted in [
    Report { ..gain, description },
    report("PSF wings cut off in crowded fields", StepNumber(6), "2.6", "2.6.2"),
    report("Period search skips the last season", StepNumber(7), "2.8", ""),
  ] {
    _ = ingrid.send(Server.defects.post(posted))
  }
}

fn member(login: Str, name: Str, role: Role) -> TestClient {
  since = checkpoint()
  signed_in("admin").send(Server.people.invite(name, "{login}@example.com", role))
  anonymous().send(Server.reset.set_password(mailed_code(login, since), "a-password"))
  signed_in(login)
}

fn add(author: TestClient, entry: Entry) { _ = author.send(Server.recording.record(entry)) }

fn made(title: Str, kind: Kind, software: Str, used: [Int], inputs: [Int]) -> Entry {
  Entry {
    details: Details {
      title,
      kind,
      location: "archive:2027A/{kind.name}/v{software}",
      description: "",
    },
    recipe: Recipe {
      version: version(software),
      steps: used.map(step => StepNumber(step)),
      inputs: inputs.map(input => ResultNumber(input)),
    },
  }
}
