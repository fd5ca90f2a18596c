// The samples from one run, and what they say about the series.

import ./segmentation { Segmentation }

pub type Posterior { pub readonly size: Size, pub readonly samples: List<Segmentation> }
  claim @samples.size >= 1
  claim every sample in @samples { sample.size() == @size }

pub fn from_samples(size: Size, take samples: List<Segmentation>) -> Posterior {
  proved require samples.size >= 1 and every sample in samples { sample.size() == size }

  Posterior { size, samples }
}
