Budget               $19,550,000
Grants to 7 schools  $19,500,000
Reserve                  $50,000
  set aside              $50,000
  unspent                     $0

Cap on gains: $23.647 per student
Decimals needed to publish it: 3
The grants would overspend from a cap of $23.647847… (exactly 75815/3206).

Protected       1  $364,683 above entitlement
Capped          3  $632,703 below entitlement
At entitlement  1
New             1
Closed          1

A school gets its entitlement, or its capped amount if that is less, to the
nearest dollar (a half goes up). It gets its floor if that is more.

Acacia Rise Primary: $1,062,863, new
  Students      100
  Entitlement   $1,062,863.15… (exactly 20194400/19)
    primary     100 × 1 × $9,000 = $900,000
    low_ses     20 × 0.3 × $9,000 = $54,000
    indigenous  2 × 0.2 × $9,000 = $3,600
    allowance   $150,000 × (300 - 100) / (300 - 15) = $105,263.15…
  Floor         $1,062,863, as a new school gets its entitlement
  Grant         $1,062,863, the entitlement, to the nearest dollar
  Change        +$1,062,863

Banksia Primary: $1,459,746, capped
  Students       150
  Entitlement    $1,544,147.36… (exactly 29338800/19)
    primary      150 × 1 × $9,000 = $1,350,000
    low_ses      38 × 0.3 × $9,000 = $102,600
    indigenous   7 × 0.2 × $9,000 = $12,600
    allowance    $150,000 × (300 - 150) / (300 - 15) = $78,947.36…
  Last year      $1,200,000, for an enrollment of 120.4
  Baseline       ($1,200,000 - $94,526.31…) × 150 / 120.4 + $78,947.36… = $1,456,198.63… (exactly 8328000000/5719)
  Floor          $1,456,198.63… - 150 × $150 = $1,433,698.63…, raised to $1,433,699
  Capped amount  $1,456,198.63… + 150 × $23.647 = $1,459,745.68…
  Grant          $1,459,746, the capped amount, to the nearest dollar
  Change         +$259,746: +$256,198.63… for enrollment, +$3,547.36… for the transition

Coolabah High: $9,547,383, protected
  Students       790
  Entitlement    $9,182,700
    secondary    790 × 1.25 × $9,000 = $8,887,500
    low_ses      102 × 0.3 × $9,000 = $275,400
    indigenous   11 × 0.2 × $9,000 = $19,800
    allowance    $0, as it ends at 700 students
  Last year      $10,400,000, for an enrollment of 850
  Baseline       $10,400,000 × 790 / 850 = $9,665,882.35… (exactly 164320000/17)
  Floor          $9,665,882.35… - 790 × $150 = $9,547,382.35…, raised to $9,547,383
  Capped amount  $9,665,882.35… + 790 × $23.647 = $9,684,563.48…
  Grant          $9,547,383, the floor, which is above the entitlement
  Change         -$852,617: -$734,117.64… for enrollment, -$118,499.35… for the transition

Jarrah Central: $3,507,581, capped
  Students       320.6
  Entitlement    $3,682,010
    primary      180 × 1 × $9,000 = $1,620,000
    secondary    140.6 × 1.25 × $9,000 = $1,581,750
    low_ses      95 × 0.3 × $9,000 = $256,500
    indigenous   40 × 0.2 × $9,000 = $72,000
    allowance    $240,000 × (700 - 320.6) / (700 - 100) = $151,760
  Last year      $3,500,000, for an enrollment of 320.6
  Baseline       ($3,500,000 - $151,760) × 320.6 / 320.6 + $151,760 = $3,500,000
  Floor          $3,500,000 - 320.6 × $150 = $3,451,910
  Capped amount  $3,500,000 + 320.6 × $23.647 = $3,507,581.2282
  Grant          $3,507,581, the capped amount, to the nearest dollar
  Change         +$7,581

Mulga Creek: $247,200, at entitlement
  Students       8
  Entitlement    $247,200
    primary      8 × 1 × $9,000 = $72,000
    low_ses      6 × 0.3 × $9,000 = $16,200
    indigenous   5 × 0.2 × $9,000 = $9,000
    allowance    $150,000, in full up to 15 students
  Last year      $297,000, for an enrollment of 12
  Baseline       ($297,000 - $150,000) × 8 / 12 + $150,000 = $248,000
  Floor          $248,000 - 8 × $150 = $246,800
  Capped amount  $248,000 + 8 × $23.647 = $248,189.176
  Grant          $247,200, the entitlement, to the nearest dollar
  Change         -$49,800: -$49,000 for enrollment, -$800 for the transition

Quandong Siding: $0, closed
  Students   0
  Last year  $205,000, for an enrollment of 6
  Floor      $0, as the school has closed
  Grant      $0, as the school has closed
  Change     -$205,000

Wattle East Primary: $3,675,227, capped
  Students       400
  Entitlement    $4,049,100
    primary      400 × 1 × $9,000 = $3,600,000
    low_ses      151 × 0.3 × $9,000 = $407,700
    indigenous   23 × 0.2 × $9,000 = $41,400
    allowance    $0, as it ends at 300 students
  Last year      $3,400,000, for an enrollment of 371
  Baseline       $3,400,000 × 400 / 371 = $3,665,768.19… (exactly 1360000000/371)
  Floor          $3,665,768.19… - 400 × $150 = $3,605,768.19…, raised to $3,605,769
  Capped amount  $3,665,768.19… + 400 × $23.647 = $3,675,226.99…
  Grant          $3,675,227, the capped amount, to the nearest dollar
  Change         +$275,227: +$265,768.19… for enrollment, +$9,458.80… for the transition
