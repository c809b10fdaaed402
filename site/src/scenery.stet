// The mountain itself, painted from the back to the front.

pub view Scenery() {
  <g>
    <FarPeaks/>
    <Summit/>
    <Pastures/>
    <Cliff/>
    <Valley/>
    <Forest x={770} y={455} width={260} height={60} trees={26} color="#d39a35" shade="#b87c27"/>
    <Forest x={950} y={520} width={330} height={130} trees={26} color="#d39a35" shade="#b87c27"/>
    <Forest x={715} y={520} width={95} height={55} trees={7} color="#d39a35" shade="#b87c27"/>
    <Forest x={-330} y={565} width={590} height={62} trees={44} color="#3f7458" shade="#2f5d49"/>
    <Forest x={800} y={750} width={480} height={80} trees={30} color="#3f7458" shade="#2f5d49"/>
  </g>
}

view FarPeaks() {
  <path
    fill="#a9bfd6"
    d="M-1500 480l400-150 250 120 300-170 230 130 150-90 110 70 130-95 95 80 90-50 500 0 150-110 60-45 110 110 90-60 170 150 260-120 300 170 600-100v500h-4000z"
  />
  <path
    fill="#eef3f8"
    d="M70 295l42 35-24-5-12 17-14-18-36 4zM-170 320l48 31-30-3-14 14-12-15-42 3zM965 170l52 52-30-12-14 20-14-24-44 2zM1165 220l50 44-32-9-14 16-13-20-42 3z"
  />
  <path
    fill="#86a7b4"
    d="M-1500 560l700-90 400 50 280-90 160 30 120-40 800-60 150-20 200 90 400-20 800 140v300h-4010z"
  />
}

view Summit() {
  <path
    fill="#9aa1b2"
    d="M-60 640L60 520 170 400 235 350 280 268 315 242 400 234 450 186 488 144 600 138 640 70 680 26 730 95 770 110 850 205 930 270 1050 400 1400 640z"
  />
  <path
    fill="#7d869e"
    d="M680 26L730 95 770 110 850 205 930 270 1050 400 1400 640H760L650 300 690 160 668 100zM400 234l22 50-30 40 20 70h-70l32-90zM235 350l15 60-60 90-50-10zM520 215l40 50-12 60-40-20 18-40z"
  />
  <path
    fill="#fbfcfd"
    d="M450 186L488 144 600 138 640 70 680 26 730 95 770 110 812 160 740 200 660 225 628 196 590 222 560 190 515 210 492 184z"
  />
  <path fill="#d3deee" d="M680 26L730 95 770 110 812 160 740 200 672 222 690 160 668 100z"/>
  <path
    fill="#d6f0f3"
    d="M672 190Q740 150 806 156Q850 215 862 262Q868 312 812 322Q752 318 722 272Q690 240 660 225z"
  />
  <path
    fill="none"
    stroke="#7fbfd0"
    stroke-width="3"
    stroke-linecap="round"
    d="M722 205q30-2 52-18M790 205q18-2 30-12M742 254q36 6 72-8M822 240l20-8M770 302q22 4 42-2M712 238l20-4"
  />
}

view Pastures() {
  <path
    fill="#a9b981"
    d="M-60 640L60 520 150 422Q260 372 400 378Q500 335 620 338Q760 345 850 362Q950 350 1030 378L1400 640z"
  />
  <path fill="#8dab6c" d="M600 470Q760 410 900 432Q1020 420 1100 427L1500 640H500z"/>
}

view Cliff() {
  <path
    fill="#b3a492"
    d="M40 560L105 480 190 440 300 428 420 410H495L590 425 670 452 725 510 740 590z"
  />
  <path
    fill="#978877"
    d="M190 440l14 60-20 70h-30l26-66zM300 428l18 50-8 90h-34l22-80zM590 425l20 60-8 80h-30l16-76zM670 452l55 58 15 80h-70l14-70z"
  />
  <path fill="#574f52" d="M432 408H490L478 445 484 480 506 560H412L428 482 438 448z"/>
  <path
    fill="#c8baa6"
    d="M380 416L432 408 438 448 428 482 412 560H372L394 480zM490 408l40 7-10 65 22 80h-36l-22-80-6-35z"
  />
}

view Valley() {
  <path
    fill="#8fb672"
    d="M-1500 600Q-400 530 100 545Q300 560 460 538Q640 545 780 560Q1000 520 1300 560L2500 620V2000H-1500z"
  />
  <path
    fill="#a5c57b"
    d="M-1500 700Q-200 620 200 660Q520 690 720 630Q1000 640 1300 690L2500 720V2000H-1500z"
  />
  <path fill="none" stroke="#e3f5f7" stroke-width="7" d="M345 422q6 60 2 130"/>
  <path fill="#5aa9bd" d="M340 548h15q20 30 36 62q12 40 34 80h-86q18-50 8-82z"/>
  <path
    fill="#5aa9bd"
    d="M245 740Q250 690 350 682Q470 672 535 700Q575 740 520 772Q420 800 310 784Q245 772 245 740z"
  />
  <path
    fill="none"
    stroke="#bfe5ea"
    stroke-width="2.5"
    stroke-linecap="round"
    d="M310 710h34M440 702h40M340 766h46M450 758h30M358 575l6 16M372 664l2 14"
  />
}

// The trees are scattered by a fixed pattern, in rows from the back.
view Forest(x: Int, y: Int, width: Int, height: Int, trees: Int, color: Literal, shade: Literal) {
  for tree in 0..trees {
    <g transform="translate({x + tree * 618 % 1000 * width / 1000} {y + tree * height / trees}) scale({0.8 + F64(tree * 7 % 5) * 0.1})">
      <path d="M0 0v-8" stroke="#5b4332" stroke-width="3"/>
      <path d="M0-46l9 16h-4l9 13h-5l8 11h-34l8-11h-5l9-13h-4z" fill={color}/>
      <path d="M0-46l9 16h-4l9 13h-5l8 11h-17z" fill={shade}/>
    </g>
  }
}
