// What makes two parts alike, whether as partners on matching sides or to share an enlarged view.
import unicode
import ./features { Feature, Motion, Shape }

// Two parts are alike if they have the same look.
pub data Look { build: Build, words: List<Text> }

// All of a look but the name.
pub data Build { shape: Shape, is_small: Bool, motion: Motion?, is_hidden: Bool }

// A name is slow to work out, so keep the look of a part that's compared with many others.
pub fn look_of(feature: Feature) -> Look {
  claim describes(result, feature)

  Look { build: build_of(feature), words: words_of(feature) }
}

// This only works out the name of a part that's alike in all else.
pub fn Look.fits(self, feature: Feature) -> Bool {
  claim result == describes(self, feature)

  @build == build_of(feature) and @fits_name(feature)
}

pub fn Look.fits_name(self, feature: Feature) -> Bool { @words == words_of(feature) }

fn build_of(feature: Feature) -> Build {
  Build {
    shape: feature.shape,
    is_small: feature.is_small,
    motion: feature.motion,
    is_hidden: feature.is_hidden(),
  }
}

// Neither case nor spacing tells two names apart.
fn words_of(feature: Feature) -> List<Text> {
  key = unicode.name_key(feature.name)
  unicode.words(key).map(word => "{word}")
}

pub spec fn describes(look: Look, feature: Feature) -> Bool {
  unicode.words(unicode.name_key(feature.name)) == look.words
    and (feature.shape, feature.motion) == (look.build.shape, look.build.motion)
    and feature.is_small == look.build.is_small
    and (feature.place is :inside(_)) == look.build.is_hidden
}
