# The requests that several scripts make, and the filters that answer them in more than one.

# This is the example in README.md.
coins="--suppress 0-160:50 --keep 260-1200 --suppress 1300-2000:50"

notch="--keep 0-180:1 --suppress 279-281:80 --keep 380-2000:1"
low_pass="--keep 0-400 --suppress 800-2000:30"

# The usual lengths fall short of this in 30 bits, and a spare meets it in 31.
deep="--keep 0-300:0.01 --suppress 900:182 --search-steps 0 --input-min=-1 --input-max=0"

# Each of these is the start of a report, as far as the end of the response.
notch_in_43_taps="\
Filter: 43 taps at 4000 Hz, with its output scaled by 2^13
  416 84 21 -84 -104 -244 -292 -336 -312 -208 -104 95 244 380 438 400 256 104
  -118 -328 -472 7738 -472 -328 -118 104 256 400 438 380 244 95 -104 -208 -312
  -336 -292 -244 -104 -84 21 84 416

Response: meets the request
  band                 asked             worst         at
  keep 0-180 Hz        within 1 dB    +0.97 dB   134.6 Hz  met
  suppress 279-281 Hz  below -80 dB  -80.11 dB   281.0 Hz  met
  keep 380-2000 Hz     within 1 dB    +0.97 dB  1904.3 Hz  met
  elsewhere            nothing        -0.66 dB   180.2 Hz"

notch_in_81_taps="\
Filter: 81 taps at 4000 Hz, with its output scaled by 2^10
  24 -7 -10 -6 0 0 -4 0 0 0 0 0 0 -8 0 0 0 12 20 24 20 13 0 -4 -26 -36 -40 -36
  -32 -8 20 36 52 56 52 36 16 -12 -44 -56 977 -56 -44 -12 16 36 52 56 52 36 20
  -8 -32 -36 -40 -36 -26 -4 0 13 20 24 20 12 0 0 0 -8 0 0 0 0 0 0 -4 0 0 -6 -10
  -7 24

Response: meets the request
  band                 asked             worst         at
  keep 0-180 Hz        within 1 dB    +0.50 dB   154.6 Hz  met
  suppress 279-281 Hz  below -80 dB  -80.40 dB  279.97 Hz  met
  keep 380-2000 Hz     within 1 dB    +0.97 dB   899.2 Hz  met
  elsewhere            nothing        -0.17 dB   180.2 Hz"

low_pass_in_9_taps="\
Filter: 9 taps at 4000 Hz, with its output scaled by 2^9
  -18 29 80 132 152 132 80 29 -18

Response: FALLS SHORT of the request
  band                  asked              worst         at
  keep 0-400 Hz         within 0.5 dB   -1.59 dB   400.0 Hz  SHORT by 1.10 dB
  suppress 800-2000 Hz  below -30 dB   -20.66 dB  1049.7 Hz  SHORT by 9.34 dB
  elsewhere             nothing         -1.60 dB   400.1 Hz"
